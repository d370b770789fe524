// One attempt at a puzzle.
import ./rules/grid { Direction }
import ./rules/puzzle { Puzzle }
import ./rules/tray { Tray }
import ./rules/turn { Turn, take_turn }

pub type Outcome = playing | served | spoiled

pub type Game {
  pub readonly puzzle: Puzzle,
  pub readonly tray: Tray,
  pub readonly tilts: List<Direction>,
}

pub fn Game.new(puzzle: Puzzle) -> Game { Game { puzzle, tray: puzzle.start, tilts: [] } }

pub fn Game.outcome(self) -> Outcome {
  if @tray.is_served() { :served } else if @tray.is_spoiled() { :spoiled } else { :playing }
}

// Returns none if the game is over or nothing would move.
pub fn Game.tilt(edit self, direction: Direction) -> Turn? {
  // A tilt that does nothing isn't counted, and nothing can disturb a finished tray.
  claim if result is none { self == old self } else { @tilts == old @tilts + [direction] }
  claim if (old self).outcome() != :playing { result is none }

  if @outcome() != :playing { return none }
  var tray = @tray
  turn = take_turn(edit tray, direction)
  if turn.is_idle() { return none }
  @tray = tray
  @tilts.push(direction)
  turn
}
