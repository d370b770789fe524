import ./rules/helpers { tray_of }

test "the ordered bottles take the flavors in turn, whatever their numbers" {
  bottles = tray_of("1^0 2^0 3^0 4^0 5^0 6^0 / (1) . . (4) . (6)").bottles
  expect List.filled_by(6, i => flavor_of(i, bottles))
    == [:cherry, :cola, :cola, :blueberry, :cola, :lime]
}
