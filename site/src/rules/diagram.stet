// Reads a tray from a diagram, which has a word for each square:
//
//     .     bare tray
//     ###   a glass
//     ~~~   syrup
//     2>4   bottle 2, with its cap to the right (or ^, v, <) and 4 levels of fizz
//     2>-   the same bottle, empty
//     (2)   the coaster of bottle 2, which makes it an ordered bottle
import ./bottle { Bottle, Fizz }
import ./grid { Cell, Direction }
import ./tray { Floor, Side, Tray }

pub table arrow(direction: Direction) -> u8 {
  :up    => '^'
  :right => '>'
  :down  => 'v'
  :left  => '<'
}

// Returns none unless the diagram is a rectangle, with its bottles numbered from 1 without gaps.
pub fn read(diagram: Str) -> Tray? {
  lines = diagram.lines().map(line => line.words().list())
  columns = try Side.of((try lines.first()).size)
  var floor = Floor { columns, rows: try Side.of(lines.size) }
  var numbered = List<(Int, Bottle)>(), coasters = List<(Int, Cell)>(), syrup = List<Cell>()
  for row, words in lines {
    if words.size != columns { return none }
    for column, word in words {
      cell = Cell { column, row }
      match word.bytes {
        ['.'] => continue
        ['#', '#', '#'] => floor.glasses.push(cell)
        ['~', '~', '~'] => syrup.push(cell)
        ['(', number, ')'] => coasters.push((try digit(number), cell))
        [number, cap, fizz] => numbered.push((try digit(number), try read_bottle(cell, cap, fizz)))
        else => return none
      }
    }
  }

  Tray.of(floor, try in_order(numbered, coasters), syrup: syrup)
}

fn digit(byte: u8) -> Int? { byte.to_digit(10).map(value => Int(value)) }

fn read_bottle(cell: Cell, cap_byte: u8, fizz_byte: u8) -> Bottle? {
  cap = try Direction.all.first_where(direction => arrow(direction) == cap_byte)
  if fizz_byte == '-' { return Bottle { cell, cap, is_sealed: false } }
  Bottle { cell, cap, fizz: try Fizz.of(try digit(fizz_byte)) }
}

fn in_order(numbered: [(Int, Bottle)], coasters: [(Int, Cell)]) -> List<Bottle>? {
  var bottles = List<Bottle>()
  for (number, bottle) in numbered.sorted_by(entry => entry.0) {
    if number != bottles.size + 1 { return none }
    bottles.push(bottle)
  }

  for (number, cell) in coasters {
    if not (1 <= number <= bottles.size) or bottles[number - 1].is_ordered() { return none }
    bottles[number - 1].coaster = cell
  }

  bottles
}
