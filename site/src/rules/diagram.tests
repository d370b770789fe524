test "a diagram gives each thing its square" {
  tray = read("2v4 ### (1)\n~~~ 1<0 3^-") else panic("unreadable")
  expect tray.floor == Floor { columns: 3, rows: 2, glasses: [Cell { column: 1, row: 0 }] }
  expect tray.syrup == [Cell { column: 0, row: 1 }]
  expect tray.bottles == [
    Bottle { cell: Cell { column: 1, row: 1 }, cap: :left, coaster: Cell { column: 2, row: 0 } },
    Bottle { cell: Cell { column: 0, row: 0 }, cap: :down, fizz: 4 },
    Bottle { cell: Cell { column: 2, row: 1 }, cap: :up, is_sealed: false },
  ]
}

test "a diagram with a slip in it is refused" {
  expect read(each("", ". .\n.", "2>0", "1>0 1>0", "1>6", "1?0", "1>0 (2)", "(1) 1>0 (1)", "x"))
    is none
}
