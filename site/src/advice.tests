import ./homemade { Homemade }
import ./ice/chill { chill }
import ./kept
import ./menu
import ./rules/code
import ./rules/helpers { solve }
import ./specials

type Place = Int where 0 <= it < 24

test "following the hints serves any tray, however it has been mishandled" (
  place: Place,
  blunders: [Direction; 4],
) {
  set_time_limit(120s)
  var game = Game(menu.orders[place].puzzle), earlier = List<Game>()
  for direction in blunders {
    before = copy game
    if game.tilt(direction) is not none { earlier.push(before) }
  }

  if advise(game) is some(:go_back(tilts)) {
    for _ in 0..tilts {
      expect solve(game.tray) is none
      game = earlier.pop() else panic("there's nothing to undo")
    }
  }

  if advise(game) is some(:tilt(_, promised)) {
    for left in reverse 1..=promised {
      some(:tilt(direction, remaining)) = advise(game) else panic("the hints ran out")
      expect remaining == left and game.tilt(direction) is not none
    }
  }

  expect game.outcome() == :served and advise(game) is none
}

test "a hint is quick even after a hundred thousand kept tilts" {
  set_time_limit(120s)
  game = kept.game_from(menu.orders[1].puzzle, "up left up" + " down up".repeat(50_000))
  expect advise(game) == :go_back(100_003)
}

test "on a tangled tray, a hint goes back to the nearest way that it can see" {
  set_time_limit(120s)
  layout = code.read("6x6-F1r0C4-B5l3-B2u3-A6u0A4-B3u4-E4r4-gF2-gE3-gF4-gA5") else panic("unread")
  made = Homemade.of(layout) else panic("it has no par")
  for (tilts, advice) in [
    ("right left", Advice.out_of_sight(1)),
    ("right left up", :tilt(:up, 10)),
    ("right left up right", :out_of_sight(1)),
    ("left up", :out_of_sight(2)),
    ("left right", :go_back(2)),
  ] {
    expect advise(kept.game_from(made.puzzle, tilts)) == advice
  }
}

test "the game's own trays have too few positions for a hint ever to give up" (number: u16) {
  set_time_limit(240s)
  for order in [menu.orders[number % 24], specials.surprise(1 + Int(number))] {
    var seen = Set.of([order.puzzle.start]), done = 0
    while done < seen.size {
      for direction in Direction.all {
        next = replay(copy seen.key_at(done), [direction])
        if not next.is_spoiled() { seen.add(next) }
      }

      done += 1
    }

    expect seen.size <= full_limit.positions
  }
}

test "following the hints from the start serves a tray in par, on ice or not" {
  set_time_limit(240s)
  for order in menu.orders + List.filled_by(20, i => specials.surprise(1 + i)) {
    var puzzles: List<Puzzle> = [order.puzzle]
    if chill(order) is :ready(iced) { puzzles.push(iced.puzzle) }
    for puzzle in puzzles {
      game = follow_hints(puzzle)
      expect game.outcome() == :served and game.tilts.size == puzzle.par()
    }
  }
}
