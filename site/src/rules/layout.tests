import ./helpers { tray_of }

const a1 = Cell { column: 0, row: 0 }
const b1 = Cell { column: 1, row: 0 }
const a2 = Cell { column: 0, row: 1 }
const d1 = Cell { column: 3, row: 0 }

const bare = Plan { columns: 3, rows: 3 }

fn bottle_at(cell: Cell, coaster: Cell? = none) -> Bottle { Bottle { cell, cap: :up, coaster } }

test "the fullest tray is allowed, and so is a bottle on a coaster on syrup" {
  rows = "1^4 2^4 3^4 4^4 5^4 6^4 / . (2) . (4) . (6)" + " / ### ~~~ . . . .".repeat(4)
  expect Layout.of(Plan.of(tray_of(rows))).tray == tray_of(rows)
  stacked = Plan { ..bare, bottles: [bottle_at(a1), bottle_at(b1, coaster: a1)], syrup: [a1] }
  expect Plan.of(Layout.of(stacked).tray) == stacked
}

test "each broken limit is refused for its own reason" {
  (plan, refusal) = each(
    (Plan { columns: 2, rows: 3 }, Refusal.size),
    (Plan { columns: 6, rows: 7 }, Refusal.size),
    (Plan.of(tray_of("1^0 2^0 3^0 / 4^0 5^0 6^0 / 7^0 . .")), Refusal.too_many_bottles),
    (Plan.of(tray_of("1^0 2^0 3^0 / 4^0 (1) (2) / (3) (4) .")), Refusal.too_many_coasters),
    (Plan.of(tray_of("1^5 . . / . . . / . . .")), Refusal.too_fizzy),
    (Plan.of(tray_of("1^- . . / . . . / . . .")), Refusal.too_fizzy),
    (Plan { ..bare, bottles: [bottle_at(d1)] }, Refusal.off_tray),
    (Plan { ..bare, bottles: [bottle_at(a1, coaster: d1)] }, Refusal.off_tray),
    (Plan { ..bare, glasses: [d1] }, Refusal.off_tray),
    (Plan { ..bare, syrup: [d1] }, Refusal.off_tray),
    (Plan { ..bare, glasses: [a1, a1] }, Refusal.shared_glass),
    (Plan { ..bare, glasses: [a1], syrup: [a1] }, Refusal.shared_glass),
    (Plan { ..bare, glasses: [a1], bottles: [bottle_at(a1)] }, Refusal.shared_glass),
    (Plan { ..bare, glasses: [a1], bottles: [bottle_at(b1, coaster: a1)] }, Refusal.shared_glass),
    (Plan { ..bare, bottles: [bottle_at(a1), bottle_at(a1)] }, Refusal.stacked_bottles),
    (
      Plan { ..bare, bottles: [bottle_at(a1, coaster: a2), bottle_at(b1, coaster: a2)] },
      Refusal.stacked_coasters,
    ),
    (Plan { ..bare, syrup: [a1, a1] }, Refusal.stacked_syrup),
  )

  expect broken_limit(plan) == refusal
  expect Layout.of(plan) fails _
}

test "the order in which glasses and syrup are given doesn't count" {
  expect Layout.of(Plan { ..bare, glasses: [a2, b1, a1] }).tray.floor.glasses == [a1, b1, a2]
  expect Layout.of(Plan { ..bare, syrup: [a2, b1] }) == Layout.of(Plan { ..bare, syrup: [b1, a2] })
}
