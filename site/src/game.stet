// One attempt at a puzzle.
import ./rules/grid { Direction }
import ./rules/puzzle { Puzzle }
import ./rules/referee { is_at_rest, is_lawful_turn }
import ./rules/tray { Tray }
import ./rules/turn { Turn, solution_spoils_nothing, take_turn, tray_after_tilts }

pub type Outcome = playing | served | spoiled

pub type Game {
  pub readonly puzzle: Puzzle,
  pub readonly tray: Tray,
  pub readonly tilts: List<Direction>,
}
  // The tray is just what the counted tilts have made of the puzzle's own.
  claim tray_after_tilts(@puzzle.start, @tilts) == some(@tray)
  claim are_all_counted(@puzzle.start, @tilts)
  claim every method { @puzzle == old @puzzle }

// Whether each tilt is made on a tray that's still in play, and does something to it.
spec fn are_all_counted(start: Tray, tilts: [Direction]) -> Bool {
  every done, direction in tilts {
    tray_after_tilts(start, tilts[..done]) is some(tray)
      and not tray.is_served()
      and not tray.is_spoiled()
      and not is_at_rest(tray, direction)
  }
}

pub fn Game.new(puzzle: Puzzle) -> Game {
  claim result.puzzle == puzzle and result.tilts.is_empty()

  Game { puzzle, tray: puzzle.start, tilts: [] }
}

pub fn Game.outcome(self) -> Outcome {
  claim (result == :served) == @tray.is_served()
  claim (result == :spoiled) == @tray.is_spoiled()

  if @tray.is_served() { :served } else if @tray.is_spoiled() { :spoiled } else { :playing }
}

// Returns none if the game is over or nothing would move.
pub fn Game.tilt(edit self, direction: Direction) -> Turn? {
  claim terminates
  claim never panics

  // A tilt that does nothing isn't counted, and nothing can disturb a finished tray.
  claim if result is none { self == old self } else { @tilts == old @tilts + [direction] }

  // Every other tilt is accepted, and what it does to the tray is lawful.
  claim (result is none) == ((old self).outcome() != :playing or is_at_rest(old @tray, direction))
  claim if result is some(turn) { is_lawful_turn(old @tray, direction, turn, @tray) }

  if @outcome() != :playing { return none }
  var tray = @tray
  turn = take_turn(edit tray, direction)
  if turn.is_idle() { return none }
  @tray = tray
  @tilts.push(direction)
  turn
}

// The game that these tilts make, or none if one of them wouldn't be counted.
pub fn Game.after(puzzle: Puzzle, tilts: [Direction]) -> Game? {
  claim (result is not none) == are_all_counted(puzzle.start, tilts)
  claim if result is some(game) { game.puzzle == puzzle and game.tilts == tilts }

  var game = Game(puzzle)
  for done, direction in tilts {
    invariant game.puzzle == puzzle and game.tilts == tilts[..done]

    _ = try game.tilt(direction)
  }

  game
}

// The game as it stood before its last tilt.
pub fn Game.one_tilt_back(self) -> Game {
  require not @tilts.is_empty()
  claim result.puzzle == @puzzle and result.tilts == @tilts[..@tilts.size - 1]

  Game.after(@puzzle, @tilts[..@tilts.size - 1]) else panic("each of these tilts was counted")
}

// A player who follows any puzzle's solution serves it, and in no more than par, even though a game
// ignores an idle tilt and stops as soon as it's over.
pub fn follow_solution(puzzle: Puzzle) -> Game {
  claim result.puzzle == puzzle and result.outcome() == :served
  claim result.tilts.size <= puzzle.par() and puzzle.stars(result.tilts.size) == 3

  var game = Game(puzzle)
  for done, direction in puzzle.solution {
    invariant game.outcome() == :served
      or tray_after_tilts(puzzle.start, puzzle.solution[..done]) == some(game.tray)

    // So the game can only have stopped early by being served.
    proof solution_spoils_nothing(puzzle.start, puzzle.solution, done)
    _ = game.tilt(direction)
  }

  game
}
