import ./helpers { tray_of, written }

fn settled(rows: Str) -> Text {
  var tray = tray_of(rows)
  _ = settle(edit tray)
  written(tray)
}

// The labels of the bottles that erupt, in order.
fn order_of(rows: Str) -> List<Int> {
  var tray = tray_of(rows)
  settle(edit tray).map(eruption => eruption.shot.bottle + 1)
}

test "a full bottle shoots away from its cap, and leaves a stripe" {
  expect settled(". 1<5 . . ### .") == ". ~~~ ~~~ 1<- ### ."
  expect settled(". / . / 1v5 / .") == "1v- / ~~~ / ~~~ / ."
}

test "a bottle that isn't full stays sealed" { expect settled("1<4 . .") == "1<4 . ." }

test "with its back to the rim, a bottle only leaves a puddle" {
  var tray = tray_of("1>5 .")
  _ = settle(edit tray)
  expect written(tray) == "1>- ." and tray.syrup == [tray.bottles[0].cell]
}

test "a rammed bottle takes a knock, slides on, and takes another where it stops" {
  expect settled("1<5 . 2^0 . .") == "~~~ 1<- . . 2^2"
}

test "a ram passes down a row of touching bottles" {
  expect settled("1<5 2^0 3^0 . .") == "1<- 2^1 . . 3^2"
}

test "a bottle that's rammed against the rim takes only the one knock" {
  expect settled("1<5 . 2^0") == "~~~ 1<- 2^1"
}

test "syrup halts a rammed bottle, but not the one that's erupting" {
  expect settled("1<5 ~~~ . 2^0 . ~~~ .") == "~~~ ~~~ 1<- . . 2^1 ."
}

test "bottles that are full together go by their numbers, wherever they lie" {
  expect settled("1<5 . . 2>5") == "~~~ 1<- ~~~ 2>-"
  expect settled("2<5 . . 1>5") == "2<- ~~~ 1>- ~~~"
  expect order_of("2^5 3^5 1^5") == [1, 2, 3]
}

test "a bottle that a ram fills goes ahead of a waiting one with a higher number" {
  expect order_of("2<5 1^4 / 3^5 .") == [2, 1, 3]
}

test "an empty bottle never erupts again, however it's rammed" {
  expect order_of("1<5 . . 2>5") == [1, 2]
  expect order_of("1<5 . 2>- .") == [1]
}
