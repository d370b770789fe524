import ./kept
import ./menu

type Place = Int where 0 <= it < 24

test "following the hints serves any tray, however it has been mishandled" (
  place: Place,
  blunders: [Direction; 4],
) {
  set_time_limit(120s)
  var game = Game(menu.orders[place].puzzle), earlier = List<Game>()
  for direction in blunders {
    before = copy game
    if game.tilt(direction) is not none { earlier.push(before) }
  }

  if advise(game) is some(:go_back(tilts)) {
    for _ in 0..tilts {
      expect solve(game.tray) is none
      game = earlier.pop() else panic("there's nothing to undo")
    }
  }

  if advise(game) is some(:tilt(_, promised)) {
    for left in reverse 1..=promised {
      some(:tilt(direction, remaining)) = advise(game) else panic("the hints ran out")
      expect remaining == left and game.tilt(direction) is not none
    }
  }

  expect game.outcome() == :served and advise(game) is none
}

test "a hint is quick even after a hundred thousand kept tilts" {
  set_time_limit(120s)
  game = kept.game_from(menu.orders[1].puzzle, "up left up" + " down up".repeat(50_000))
  expect advise(game) == :go_back(100_003)
}
