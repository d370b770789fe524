// The square that the player has chosen in the editor.
import ../rules/change { things_at }
import ../rules/grid { Cell }
import ./draft

var chosen = Cell { column: 0, row: 0 }

// It stays on the tray as that shrinks.
pub live cell = nearest(@chosen)
pub live things = things_at(draft.layout, @cell)

fn nearest(cell: Cell) -> Cell {
  floor = draft.layout.tray.floor
  Cell { column: cell.column.clamp(0, floor.columns - 1), row: cell.row.clamp(0, floor.rows - 1) }
}

pub fn press(cell: Cell) {
  @chosen = cell
  draft.say("")
}
