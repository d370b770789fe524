// The edits that can be made to a layout.
import ./bottle { Bottle, Fizz }
import ./grid { Cell, Direction }
import ./layout { Layout, Plan, Refusal, follows, keeps_limits }

// A bottle and its coaster go by the bottle's place in the list.
pub type Thing = bottle(Int) | coaster(Int) | glass(Cell) | syrup(Cell)

pub type Change =
  | add_bottle(Cell)
  | add_glass(Cell)
  | add_syrup(Cell)
  | put(Thing, to: Cell)  // This moves it, or gives a bottle the coaster that it hadn't got.
  | remove(Thing)
  | turn(bottle: Int, cap: Direction)
  | fill(bottle: Int, fizz: Fizz)
  | swap(Int, Int)
  | resize(columns: Int, rows: Int)

// What's on a square, from the top down.
pub fn things_at(layout: Layout, cell: Cell) -> List<Thing> {
  tray = layout.tray
  var things = List<Thing>()
  if tray.bottles.find_where(it => it.cell == cell) is some(i) { things.push(:bottle(i)) }
  if tray.bottles.find_where(it => it.coaster == some(cell)) is some(i) { things.push(:coaster(i)) }
  if tray.floor.glasses.has(cell) { things.push(:glass(cell)) }
  if tray.syrup.has(cell) { things.push(:syrup(cell)) }
  things
}

pub fn changed(layout: Layout, change: Change) -> Layout fails Refusal {
  // An edit is made in full if that keeps every limit, and otherwise it's refused.
  spec plan = planned(Plan.of(layout.tray), change)
  claim succeeds == keeps_limits(plan)
  claim if succeeds { follows(result.tray, plan) }

  Layout.of(planned(Plan.of(layout.tray), change))
}

fn planned(take plan: Plan, change: Change) -> Plan {
  match change {
    :add_bottle(cell) => plan.bottles.push(Bottle { cell, cap: :up })
    :add_glass(cell) => plan.glasses.push(cell)
    :add_syrup(cell) => plan.syrup.push(cell)
    :put(:bottle(i), to) => plan.bottles[i].cell = to
    :put(:coaster(i), to) => plan.bottles[i].coaster = to
    :put(:glass(from), to) =>
      plan.glasses = plan.glasses.map(it => if it == from { to } else { it })
    :put(:syrup(from), to) => plan.syrup = plan.syrup.map(it => if it == from { to } else { it })
    :remove(:bottle(i)) => plan.bottles.remove(i)
    :remove(:coaster(i)) => plan.bottles[i].coaster = none
    :remove(:glass(cell)) => plan.glasses.retain(it => it != cell)
    :remove(:syrup(cell)) => plan.syrup.retain(it => it != cell)
    :turn(i, cap) => plan.bottles[i].cap = cap
    :fill(i, fizz) => plan.bottles[i].fizz = fizz
    :swap(i, j) => plan.bottles.swap(i, j)
    :resize(columns, rows) => return resized(plan, Plan { columns, rows })
  }

  plan
}

// Leaves out whatever falls off the right or the bottom of the bare tray.
fn resized(plan: Plan, bare: Plan) -> Plan {
  var bottles = plan.bottles.filter(bottle => bare.has(bottle.cell))
  for edit bottle in bottles {
    if bottle.coaster is some(cell) and not bare.has(cell) { bottle.coaster = none }
  }

  glasses = plan.glasses.filter(cell => bare.has(cell))
  Plan { ..bare, bottles, glasses, syrup: plan.syrup.filter(cell => bare.has(cell)) }
}
