// What to tell a player who asks for a hint.
import ./game { Game }
import ./rules/grid { Direction }
import ./rules/search { solve }
import ./rules/turn { is_solution, replay, tray_after_tilts }

pub type Advice = tilt(direction: Direction, remaining: Int) | go_back(tilts: Int)

// The first tilt of a shortest way from here, or else the fewest tilts to undo for there to be one.
// It's none once the tray has been served.
pub fn advise(game: Game) -> Advice? {
  // A player who still has a tray to serve is never left without an answer.
  claim if result is none { game.tray.is_served() }

  // A tilt that's advised really begins a way to serve the tray, of the length that's promised.
  claim if result is some(:tilt(direction, remaining)) {
    any tilts: List<Direction> {
      is_solution(game.tray, tilts) and tilts.first() == some(direction) and tilts.size == remaining
    }
  }

  // Undoing as many tilts as are advised leads to a tray that can be served.
  claim if result is some(:go_back(back)) {
    0 <= back <= game.tilts.size and can_be_served_after(game, game.tilts.size - back)
  }

  if solve(game.tray) is some(tilts) { return :tilt(try tilts.first(), tilts.size) }

  // Every puzzle can be solved from its start, and a dead end stays dead. So halving finds where
  // this one began, which is quick however many tilts were kept.
  var alive = 0, dead = game.tilts.size
  while dead - alive > 1 {
    // The tray can be served after `alive` tilts, so it's always safe to go back that far.
    invariant 0 <= alive <= dead <= game.tilts.size and can_be_served_after(game, alive)

    middle = (alive + dead) / 2
    if solve(replay(copy game.puzzle.start, game.tilts[..middle])) is none {
      dead = middle
    } else {
      alive = middle
    }
  }

  :go_back(game.tilts.size - alive)
}

spec fn can_be_served_after(game: Game, made: Int) -> Bool {
  tray_after_tilts(game.puzzle.start, game.tilts[..made]) is some(tray)
    and any tilts: List<Direction> { is_solution(tray, tilts) }
}
