import ./rules/helpers { tray_of }

test "a preview has the new fizz and the queue, but no eruption" {
  preview = Preview.of(tray_of("3^4 . . / 1^0 . 2^4"), :right)
  expect preview.bottles.map(bottle => (bottle.cell.column, bottle.fizz))
    == [(1, 1), (2, 5), (2, 5)]
  expect preview.queue == [1, 2]
}
