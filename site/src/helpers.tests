import ./diagram
import ./grid { Cell }
import ./tray { Tray }

// A diagram on one line, with a slash between its rows.
pub fn tray_of(rows: Str) -> Tray {
  diagram.read(rows.replace("/", "\n")) else panic("unreadable")
}

// Writes a tray as `tray_of` reads it. Whatever is on top hides the rest of its square.
pub fn written(tray: Tray) -> Text {
  rows = List.filled_by(tray.floor.rows, row => {
    List.filled_by(tray.floor.columns, column => word_at(tray, Cell { column, row })).join(" ")
  })

  rows.join(" / ")
}

fn word_at(tray: Tray, cell: Cell) -> Text {
  for i, bottle in tray.bottles {
    if bottle.cell != cell { continue }
    fizz = if bottle.is_sealed { "{bottle.fizz}" } else { "-" }
    return "{i + 1}{Char(diagram.arrow(bottle.cap))}{fizz}"
  }

  if tray.floor.glasses.has(cell) { return "###" }
  if tray.syrup.has(cell) { return "~~~" }
  owner = tray.bottles.find_where(bottle => bottle.coaster == some(cell)) else return "."
  "({owner + 1})"
}
