import test_tabs { css }
import ../player { choose, figure, layout, lines, open_game, tilt }
import ./maker {
  at, edit_a_copy, kept, make_a_tray, open_copy_of, open_editor, shown, undo, verdict,
}

with test_tabs

test "a bottle's cap and fizz are set, and the buttons show which" {
  tab = open_editor()
  at(tab, "A1", ["Add bottle"])
  at(tab, "E2", ["Add bottle", "Cap left", "Fizz 4"])
  expect kept(tab) == "5x5-A1u0-E2l4"
  expect tab.is_visible(css("[aria-label='Cap left'][aria-pressed=true]"))
  expect tab.texts(css(".bench [aria-pressed=true]")).last() == "4"
}

test "a copy is of the tray's start, swapping numbers changes its par, and the game stays" {
  set_time_limit(120s)
  tab = open_game()
  choose(tab, "After You")
  tilt(tab, "down")
  edit_a_copy(tab)
  expect kept(tab) == "5x5-C2l0D3-C1l4-C4d3-gA1-gE1-gE4" and verdict(tab) == "Par 2."
  at(tab, "C1", ["Swap numbers with bottle 3"])
  expect verdict(tab) == "Par 4."
  at(tab, "C1", [undo, "Swap numbers with bottle 1"])
  expect kept(tab) == "5x5-C1l4-C2l0D3-C4d3-gA1-gE1-gE4" and verdict(tab) == "Par 2."
  for key in ["r", "up", "right", "down", "left", "escape"] { tab.press(key) }
  expect not tab.is_visible(css(".editor")) and figure(tab, "tilts") == "1"
  expect layout(tab).contains("Bottle 1 at C3") and lines(tab)[..2] == ["Cherry", "fizz 3/5"]
}

test "removing closes the gap in the numbers, shrinking drops things, and the draft is kept" {
  set_time_limit(120s)
  tab = open_copy_of("After You")
  at(tab, "C1", ["Remove bottle 2"])
  expect shown(tab).contains("Bottle 2 at C4") and verdict(tab) == "Par 3."
  at(tab, "E5", [undo, "Fewer rows", "Fewer rows"])
  expect kept(tab) == "5x3-C2l0D3-C1l4-gA1-gE1" and verdict(tab) == "Par 3."
  expect tab.is_visible("Add at E3")
  at(tab, "A1", ["Fewer columns", "Fewer columns"])
  expect kept(tab) == "3x3-C2l0-C1l4-gA1" and verdict(tab) == "Give a bottle a coaster."
  at(tab, "A1", [undo, undo])
  before = shown(tab)
  tab.reload()
  make_a_tray(tab)
  expect shown(tab) == before and before.starts_with("A tray of 5 columns and 3 rows. Bottle 1")
}
