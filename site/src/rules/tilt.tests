import ./helpers { tray_of, written }

fn after(rows: Str, direction: Direction) -> Text {
  var tray = tray_of(rows)
  _ = slide_all(edit tray, direction)
  written(tray)
}

test "a bottle slides until it hits the rim or a glass, and gains one level" {
  expect after("1>0 . . .", :right) == ". . . 1>1"
  expect after(". ### . 1>2", :left) == ". ### 1>3 ."
  expect after(". / . / 1>0", :up) == "1>1 / . / ."
  expect after("1>0 / . / ###", :down) == ". / 1>1 / ###"
}

test "resting against the rim, a glass or another bottle adds nothing" {
  expect after("1>3 ### 2>3 3^3", :right) == "1>3 ### 2>3 3^3"
}

test "both bottles take the knock when one runs into another" {
  expect after("1>0 . 2>0", :right) == ". 1>1 2>1"
}

test "only the bottle that's hit takes the knock, and not the one beyond it" {
  expect after("1>0 . 2>0 3>0", :right) == ". 1>1 2>1 3>0"
}

test "a bottle that hits the rim and is then run into takes two knocks" {
  expect after("1>0 . 2>0 .", :right) == ". . 1>1 2>2"
  expect after(". 1>0 2>0", :left) == "1>2 2>1 ."
}

test "fizz stops at full, and an empty bottle gains none" {
  expect after("1>- 2>4 .", :right) == ". 1>- 2>5"
}

test "syrup halts a slide without a knock, even beside the rim" {
  expect after("1>0 . ~~~ .", :right) == ". . 1>0 ."
  expect after("1>0 . ~~~", :right) == ". . 1>0"
}

test "the next tilt pulls a bottle out of the syrup" {
  var tray = tray_of("1>0 ~~~ ~~~ . .")
  for expected in [". 1>0 ~~~ . .", ". ~~~ 1>0 . .", ". ~~~ ~~~ . 1>1"] {
    _ = slide_all(edit tray, :right)
    expect written(tray) == expected
  }
}

test "a coaster doesn't stop a bottle" { expect after("1>0 (1) .", :right) == ". (1) 1>1" }
