// The trays that a player may make.
import ./bottle { Bottle }
import ./grid { Cell, are_distinct, has_twice, in_reading_order, is_in_reading_order }
import ./tray { Floor, Side, Tray }

// What someone has asked for, which may break any limit.
pub data Plan {
  columns: Int,
  rows: Int,
  bottles: List<Bottle> = [],
  glasses: List<Cell> = [],
  syrup: List<Cell> = [],
}

pub fn Plan.of(tray: Tray) -> Plan {
  Floor { columns, rows, glasses } = copy tray.floor
  Plan { columns, rows, bottles: tray.bottles, glasses, syrup: tray.syrup }
}

pub fn Plan.has(self, cell: Cell) -> Bool { 0 <= cell.column < @columns and 0 <= cell.row < @rows }

pub table Refusal   | reason: Str {
  size              | "A tray has 3 to 6 columns and rows."
  off_tray          | "That's off the tray."
  too_many_bottles  | "A tray holds at most six bottles."
  too_fizzy         | "A bottle starts sealed, with fizz from 0 to 4."
  too_many_coasters | "At most three bottles can have a coaster."
  shared_glass      | "A glass shares its square with nothing."
  stacked_bottles   | "Two bottles can't share a square."
  stacked_coasters  | "Two coasters can't share a square."
  stacked_syrup     | "There's syrup there already."
}

// A tray that keeps every limit. Its glasses are in reading order, as any tray's syrup is, so two
// layouts that look the same are equal.
pub type Layout { pub readonly tray: Tray }
  claim keeps_limits(Plan.of(@tray))
  claim is_in_reading_order(@tray.floor.glasses)

pub spec fn keeps_limits(plan: Plan) -> Bool {
  3 <= plan.columns <= 6
    and 3 <= plan.rows <= 6
    and plan.bottles.size <= 6
    and plan.bottles.count(bottle => bottle.is_ordered()) <= 3
    and every i, bottle in plan.bottles {
      bottle.is_sealed
        and bottle.fizz <= 4
        and is_clear(plan, bottle.cell)
        and (if bottle.coaster is some(coaster) { is_clear(plan, coaster) })
        and every j in 0..i {
          plan.bottles[j].cell != bottle.cell
            and (bottle.coaster is none or plan.bottles[j].coaster != bottle.coaster)
        }
    }
    and every cell in plan.glasses { plan.has(cell) }
    and every cell in plan.syrup { is_clear(plan, cell) }
    and are_distinct(plan.glasses)
    and are_distinct(plan.syrup)
}

spec fn is_clear(plan: Plan, cell: Cell) -> Bool { plan.has(cell) and not plan.glasses.has(cell) }

// This is the only way to make a layout, whether it comes from an edit, an address or storage.
pub fn Layout.of(plan: Plan) -> Layout fails Refusal {
  claim succeeds == keeps_limits(plan)
  claim if succeeds { follows(result.tray, plan) }

  if broken_limit(plan) is some(refusal) { fail refusal }
  floor = Floor {
    columns: Side(plan.columns),
    rows: Side(plan.rows),
    glasses: in_reading_order(plan.glasses),
  }

  tray = Tray.of(floor, plan.bottles, syrup: plan.syrup)
  Layout { tray: tray else panic("each bottle has room") }
}

// Making a layout again changes nothing, not even the order of its glasses or syrup.
pub proof fn is_its_own_plan(layout: Layout) { claim Layout.of(Plan.of(layout.tray)) == layout }

// The tray has just what the plan has, on the same squares.
pub spec fn follows(tray: Tray, plan: Plan) -> Bool {
  (tray.floor.columns == plan.columns and tray.floor.rows == plan.rows)
    and tray.bottles == plan.bottles
    and every cell: Cell {
      tray.floor.glasses.has(cell) == plan.glasses.has(cell)
        and tray.syrup.has(cell) == plan.syrup.has(cell)
    }
}

fn broken_limit(plan: Plan) -> Refusal? {
  claim (result is none) == keeps_limits(plan)

  bottles = plan.bottles
  if not (3 <= plan.columns <= 6 and 3 <= plan.rows <= 6) { return :size }
  if bottles.size > 6 { return :too_many_bottles }
  if bottles.count(bottle => bottle.is_ordered()) > 3 { return :too_many_coasters }
  if bottles.any(bottle => bottle.is_full() or not bottle.is_sealed) { return :too_fizzy }
  if any_is(plan, cell => not plan.has(cell)) or not plan.glasses.all(cell => plan.has(cell)) {
    return :off_tray
  }

  if has_twice(plan.glasses) or any_is(plan, cell => plan.glasses.has(cell)) {
    return :shared_glass
  }

  if has_twice(bottles.map(bottle => bottle.cell)) { return :stacked_bottles }
  if has_shared_coaster(bottles) { return :stacked_coasters }
  if has_twice(plan.syrup) { return :stacked_syrup }
  none
}

// Whether any bottle, coaster or syrup is on such a square.
fn any_is(plan: Plan, is_such: fn(Cell) -> Bool) -> Bool {
  plan.syrup.any(cell => is_such(cell))
    or plan.bottles.any(it => is_such(it.cell) or (it.coaster is some(cell) and is_such(cell)))
}

fn has_shared_coaster(bottles: [Bottle]) -> Bool {
  any i, bottle in bottles {
    bottle.is_ordered() and any j in 0..i { bottles[j].coaster == bottle.coaster }
  }
}
