// A layout as a line of text, such as "4x4-C4u0C2-gA1-gD2-sB3". That's columns by rows, each bottle
// (square, cap, fizz and any coaster's square), the glasses and then the syrup.
import ./bottle { Bottle, Fizz }
import ./grid { Cell, Direction }
import ./layout { Layout, Plan, is_its_own_plan }

type Part = bottle(Bottle) | glass(Cell) | syrup(Cell)

table letter(cap: Direction) -> u8 {
  :up    => 'u'
  :right => 'r'
  :down  => 'd'
  :left  => 'l'
}

// A code names exactly the layout that it was written from.
pub proof fn reads_back(layout: Layout) {
  claim read(of(layout)) == some(layout)

  // The code reads back as the layout's plan, and that plan makes the same layout.
  is_its_own_plan(layout)
}

pub fn of(layout: Layout) -> Text {
  claim plan_in(result.parts('-')) == some(Plan.of(layout.tray))

  plan = Plan.of(layout.tray)
  var text = "{plan.columns}x{plan.rows}"
  for done, bottle in plan.bottles {
    invariant plan_in(text.parts('-'))
      == some(Plan { ..plan, bottles: plan.bottles[..done], glasses: [], syrup: [] })

    write(edit text, :bottle(bottle))
  }

  for done, cell in plan.glasses {
    invariant plan_in(text.parts('-'))
      == some(Plan { ..plan, glasses: plan.glasses[..done], syrup: [] })

    write(edit text, :glass(cell))
  }

  for done, cell in plan.syrup {
    invariant plan_in(text.parts('-')) == some(Plan { ..plan, syrup: plan.syrup[..done] })

    write(edit text, :syrup(cell))
  }

  text
}

fn write(edit text: Text, part: Part) {
  proved require fits(part)
  claim if plan_in((old text).parts('-')) is some(plan) {
    plan_in(text.parts('-')) == with_part(plan, part)
  }

  word = word_for(part)
  text.add("-{word}")
}

fn word_for(part: Part) -> Text {
  proved require fits(part)
  claim not result.has('-') and read_part(result) == some(part)

  match part {
    :bottle(it) => "{it.cell.name()}{Char(letter(it.cap))}{it.fizz}{it.coaster?.name() else ""}"
    :glass(cell) => "g{cell.name()}"
    :syrup(cell) => "s{cell.name()}"
  }
}

spec fn fits(part: Part) -> Bool {
  match part {
    :bottle(it) => it.is_sealed
      and is_small(it.cell)
      and if it.coaster is some(cell) { is_small(cell) }
    :glass(cell) | :syrup(cell) => is_small(cell)
  }
}

spec fn is_small(cell: Cell) -> Bool { 0 <= cell.column < 6 and 0 <= cell.row < 6 }

// Returns none if the text is malformed, or breaks a limit.
pub fn read(text: Str) -> Layout? {
  Layout.of(try read_plan(text)) catch _ { return none }
}

fn read_plan(text: Str) -> Plan? {
  claim result == plan_in(text.parts('-'))

  words = text.bytes.split('-').list()
  var plan = read_size(words[0])
  for done in 1..words.size { plan = with_word(plan, words[done]) }

  plan
}

// The same for claims.
spec fn plan_in(words: [[u8]]) -> Plan? {
  last = try words.last()
  if words.size == 1 { return read_size(last) }
  with_word(plan_in(words[..words.size - 1]), last)
}

fn with_word(take plan: Plan?, word: [u8]) -> Plan? { with_part(try plan, try read_part(word)) }

fn with_part(take plan: Plan, part: Part) -> Plan? {
  match part {
    :bottle(bottle) => plan.bottles.push(bottle)
    :glass(cell) => plan.glasses.push(cell)
    :syrup(cell) => plan.syrup.push(cell)
  }

  plan
}

fn read_size(word: [u8]) -> Plan? {
  [columns, 'x', rows] = word else return none
  Plan { columns: try digit(columns), rows: try digit(rows) }
}

fn read_part(word: [u8]) -> Part? {
  match word {
    ['g', column, row] => :glass(try square(column, row))
    ['s', column, row] => :syrup(try square(column, row))
    [_, _, _, _] => :bottle(try read_bottle(word, none))
    [_, _, _, _, column, row] => :bottle(try read_bottle(word, try square(column, row)))
    else => none
  }
}

fn read_bottle(word: [u8], coaster: Cell?) -> Bottle? {
  cap = try Direction.all.first_where(way => letter(way) == word[2])
  Bottle { cell: try square(word[0], word[1]), cap, fizz: try Fizz.of(try digit(word[3])), coaster }
}

fn square(column: u8, row: u8) -> Cell? {
  if column is not 'A'..='Z' { return none }
  Cell { column: column - 'A', row: try digit(row) - 1 }
}

fn digit(byte: u8) -> Int? {
  if byte.is_digit() { Int(byte - '0') } else { none }
}
