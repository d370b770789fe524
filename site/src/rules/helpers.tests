import random
import ./bottle { Bottle }
import ./diagram
import ./grid { Cell, Direction }
import ./layout { Layout, Plan }
import ./survey { Survey }
import ./tray { Floor, Tray }
import ./turn { replay }

// A diagram on one line, with a slash between its rows.
pub fn tray_of(rows: Str) -> Tray {
  diagram.read(rows.replace("/", "\n")) else panic("unreadable")
}

// Writes a tray as `tray_of` reads it. Whatever is on top hides the rest of its square.
pub fn written(tray: Tray) -> Text {
  rows = List.filled_by(tray.floor.rows, row => {
    List.filled_by(tray.floor.columns, column => word_at(tray, Cell { column, row })).join(" ")
  })

  rows.join(" / ")
}

fn word_at(tray: Tray, cell: Cell) -> Text {
  for i, bottle in tray.bottles {
    if bottle.cell != cell { continue }
    fizz = if bottle.is_sealed { "{bottle.fizz}" } else { "-" }
    return "{i + 1}{Char(diagram.arrow(bottle.cap))}{fizz}"
  }

  if tray.floor.glasses.has(cell) { return "###" }
  if tray.syrup.has(cell) { return "~~~" }
  owner = tray.bottles.find_where(bottle => bottle.coaster == some(cell)) else return "."
  "({owner + 1})"
}

// A small, crowded and fizzy tray, on which a few tilts set off most of the rules.
pub fn crowded_tray(seed: u32) -> Tray {
  var dice = random.new(seed)
  var cells = List.filled_by(20, i => Cell { column: i % 5, row: i / 5 })
  dice.shuffle(edit cells)
  var bottles = List<Bottle>()
  for cell in cells[..2 + dice.below(6)] {
    bottles.push(Bottle { cell, cap: Direction.all[dice.below(4)], fizz: dice.below(5) })
  }

  floor = Floor { columns: 5, rows: 4, glasses: cells[8..8 + dice.below(4)] }
  Tray.of(floor, bottles, syrup: cells[12..12 + dice.below(3)]) else panic("no room")
}

// Any layout at all, including those whose bottles, coasters and syrup lie on one another.
pub fn random_layout(seed: u32) -> Layout {
  var dice = random.new(seed)
  (columns, rows) = (3 + dice.below(4), 3 + dice.below(4))
  var cells = List.filled_by(columns * rows, i => Cell { column: i % columns, row: i / columns })
  dice.shuffle(edit cells)
  var plan = Plan { columns, rows, glasses: cells.split_off(cells.size - dice.below(4)) }
  for cell in cells[..dice.below(7)] {
    plan.bottles.push(Bottle { cell, cap: Direction.all[dice.below(4)], fizz: dice.below(5) })
  }

  dice.shuffle(edit cells)
  for cell in cells[..min(plan.bottles.size, dice.below(4))] {
    plan.bottles[dice.below(plan.bottles.size)].coaster = cell
  }

  dice.shuffle(edit cells)
  plan.syrup = cells[..dice.below(cells.size + 1)]
  Layout.of(plan) catch refusal { panic("{refusal.reason}") }
}

// The fewest tilts that serve a tray, if `most` are enough. It tries every series of tilts, and
// shares nothing with the check or the survey, which have to judge when they've seen a tray before.
pub fn fewest_tilts(start: Tray, most: Int) -> Int? {
  var trays: List<Tray> = [start]
  for tilts in 0..=most {
    if trays.any(tray => tray.is_served()) { return tilts }
    if tilts == most { break }
    trays = trays.flat_map(tray => {
      Direction.all
        .map(way => replay(tray, [way]))
        .filter(next => next != tray and not next.is_spoiled())
    })
  }

  none
}

// The fewest tilts that serve the order, or none if it can't be served. This goes by the inventor's
// survey, and has no limit.
pub fn solve(start: Tray) -> List<Direction>? {
  var survey = Survey(start)
  while survey.next() is some(route) {
    if route.tray.is_served() { return route.tilts }
  }

  none
}
