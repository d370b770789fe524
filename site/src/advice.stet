// What to tell a player who asks for a hint.
import ./game { Game }
import ./rules/grid { Direction }
import ./rules/search { solve }
import ./rules/turn { replay }

pub type Advice = tilt(direction: Direction, remaining: Int) | go_back(tilts: Int)

// The first tilt of a shortest way from here, or else the fewest tilts to undo for there to be one.
// It's none once the tray has been served.
pub fn advise(game: Game) -> Advice? {
  if solve(game.tray) is some(tilts) { return :tilt(try tilts.first(), tilts.size) }
  made = game.tilts.size
  for back in 1..made {
    if solve(replay(copy game.puzzle.start, game.tilts[..made - back])) is not none {
      return :go_back(back)
    }
  }

  // Every puzzle can be solved from its start.
  :go_back(made)
}
