// A layout as a line of text, such as "4x4-C4u0C2-gA1-gD2-sB3". That's columns by rows, each bottle
// (square, cap, fizz and any coaster's square), the glasses and then the syrup.
import ./bottle { Bottle, Fizz }
import ./grid { Cell, Direction }
import ./layout { Layout, Plan }

table letter(cap: Direction) -> u8 {
  :up    => 'u'
  :right => 'r'
  :down  => 'd'
  :left  => 'l'
}

pub fn of(layout: Layout) -> Text {
  tray = layout.tray
  var text = "{tray.floor.columns}x{tray.floor.rows}"
  for bottle in tray.bottles {
    text.add("-{bottle.cell.name()}{Char(letter(bottle.cap))}{bottle.fizz}")
    if bottle.coaster is some(coaster) { text.add(coaster.name()) }
  }

  for cell in tray.floor.glasses { text.add("-g{cell.name()}") }
  for cell in tray.syrup { text.add("-s{cell.name()}") }
  text
}

// Returns none if the text is malformed, or breaks a limit.
pub fn read(text: Str) -> Layout? {
  parts = text.split('-').list()
  [columns, 'x', rows] = parts[0].bytes else return none
  var plan = Plan { columns: try digit(columns), rows: try digit(rows) }
  for part in parts[1..] {
    match part.bytes {
      ['g', column, row] => plan.glasses.push(try square(column, row))
      ['s', column, row] => plan.syrup.push(try square(column, row))
      else => plan.bottles.push(try read_bottle(part))
    }
  }

  Layout.of(plan) catch _ { return none }
}

fn read_bottle(part: [u8]) -> Bottle? {
  coaster = match part {
    [_, _, _, _] => none
    [_, _, _, _, column, row] => some(try square(column, row))
    else => return none
  }

  cap = try Direction.all.first_where(way => letter(way) == part[2])
  Bottle { cell: try square(part[0], part[1]), cap, fizz: try Fizz.of(try digit(part[3])), coaster }
}

fn square(column: u8, row: u8) -> Cell? {
  if column is not 'A'..='Z' { return none }
  Cell { column: column - 'A', row: try digit(row) - 1 }
}

fn digit(byte: u8) -> Int? {
  if byte.is_digit() { Int(byte - '0') } else { none }
}
