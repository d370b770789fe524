// The squares of a tray, and the four ways across it.

pub table Direction | dx: Int | dy: Int {
  up                | 0       | -1
  right             | 1       | 0
  down              | 0       | 1
  left              | -1      | 0
}

pub table opposite(direction: Direction) -> Direction {
  :up    => :down
  :right => :left
  :down  => :up
  :left  => :right
}

// Columns count from the left and rows from the top, both from 0.
pub data Cell { column: Int, row: Int }

// Squares are named as on a map, from A1.
pub fn Cell.name(self) -> Text { "{Char(u8('A' + @column))}{@row + 1}" }

pub fn Cell.moved(self, direction: Direction, squares: Int = 1) -> Cell {
  match direction {
    :up => Cell { column: @column, row: @row - squares }
    :right => Cell { column: @column + squares, row: @row }
    :down => Cell { column: @column, row: @row + squares }
    :left => Cell { column: @column - squares, row: @row }
  }
}

// How far along a direction this cell lies. Each square moved that way adds one.
pub fn Cell.lead(self, direction: Direction) -> Int {
  match direction {
    :up => -@row
    :right => @column
    :down => @row
    :left => -@column
  }
}

pub spec fn are_distinct(cells: [Cell]) -> Bool {
  every i in 0..cells.size {
    every j in 0..i { cells[j] != cells[i] }
  }
}

pub fn has_twice(cells: [Cell]) -> Bool {
  claim result == not are_distinct(cells)

  any i in 0..cells.size {
    any j in 0..i { cells[j] == cells[i] }
  }
}

pub spec fn is_in_reading_order(cells: [Cell]) -> Bool {
  every i in 0..cells.size {
    every j in 0..i {
      (cells[j].row, cells[j].column) < (cells[i].row, cells[i].column)
    }
  }
}

pub fn in_reading_order(cells: [Cell]) -> List<Cell> {
  proved require are_distinct(cells)
  claim is_in_reading_order(result)
  claim if is_in_reading_order(cells) { result == cells }
  claim every cell: Cell { result.has(cell) == cells.has(cell) }

  cells.sorted_by(cell => (cell.row, cell.column))
}

claim every direction: Direction {
  opposite(direction).dx == -direction.dx and opposite(direction).dy == -direction.dy
}

claim every direction: Direction {
  Cell { column: 0, row: 0 }.moved(direction) == Cell { column: direction.dx, row: direction.dy }
}
