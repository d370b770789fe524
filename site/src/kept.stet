// What's kept of a game between visits, and the game that comes back from it.
import extra/undo
import ./game { Game }
import ./rules/grid { Direction }
import ./rules/puzzle { Puzzle }

// The counted tilts, as in "right up". A tray that's served is done with, and keeps none.
pub fn text_of(game: Game) -> Text {
  if game.outcome() == :served { "" } else { game.tilts.map(tilt => tilt.name).join(" ") }
}

// The text may have been written by anyone. Unless all of it can be played, the tray is fresh.
pub fn game_from(puzzle: Puzzle, text: Str) -> Game {
  claim result.puzzle == puzzle

  // Nothing that's kept can hand the player a win.
  claim result.tilts.is_empty() or not result.tray.is_served()

  resume(puzzle, tilts_in(text) else [])
}

fn tilts_in(text: Str) -> List<Direction>? {
  var tilts = List<Direction>()
  for word in text.words() { tilts.push(try Direction.from_name(word)) }
  tilts
}

fn resume(puzzle: Puzzle, tilts: [Direction]) -> Game {
  claim result.puzzle == puzzle
  claim result.tilts == tilts or result.tilts.is_empty()

  if Game.after(puzzle, tilts) is some(game) and game.outcome() != :served { return game }
  Game(puzzle)
}

// No game that was left unserved is ever dropped or altered, whether it was in play or lost.
pub proof fn comes_back_as_left(game: Game) {
  claim game.tray.is_served() or resume(game.puzzle, game.tilts) == game
}

// Where Undo or Redo leads. The tilts that a tray came back with don't get a whole game each, since
// that would take memory by the square of their number.
pub type UndoStep = to(Game) | one_tilt_back

// How many steps Undo remembers, besides the tilts that a tray came back with.
const undo_steps = 1000

pub fn history_of(game: Game) -> undo.History<UndoStep> {
  var history = undo.History<UndoStep>.new(game.tilts.size + undo_steps)
  for _ in game.tilts { history.record(:one_tilt_back) }
  history
}

pub fn UndoStep.taken_from(self, game: Game) -> Game {
  match self {
    :to(other) => other
    :one_tilt_back => game.one_tilt_back()
  }
}
