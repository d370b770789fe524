// The rules as a referee would judge them, from how the tray lay before and after. None of this is
// built. It's what the claims measure the code against, so it must never call the code that moves
// or knocks a bottle, or believe what a slide says stopped it.
import ./grid { Cell, Direction }

// Whether two squares share the row or the column that runs this way.
pub spec fn are_in_line(a: Cell, b: Cell, direction: Direction) -> Bool {
  if direction is :left | :right { a.row == b.row } else { a.column == b.column }
}

// How many squares further along `to` lies than `from`.
pub spec fn gap(from: Cell, to: Cell, direction: Direction) -> Int {
  match direction {
    :up => from.row - to.row
    :right => to.column - from.column
    :down => to.row - from.row
    :left => from.column - to.column
  }
}

// Whether a square is `from`, or one of so many squares beyond it.
pub spec fn is_within(from: Cell, squares: Int, direction: Direction, cell: Cell) -> Bool {
  are_in_line(from, cell, direction) and 0 <= gap(from, cell, direction) <= squares
}
