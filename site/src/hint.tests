import test_tabs { css }
import ./player { figure, open_game, status, tilt }

with test_tabs

test "a hint names the next tilt and lights its button, but doesn't make it" {
  tab = open_game()
  tab.click("Hint")
  expect status(tab) == "Tilt left. It takes 3 tilts from here."
  expect tab.attribute(css(".aimed"), "aria-label") == "Tilt left" and figure(tab, "tilts") == "0"
  tilt(tab, "left up")
  expect tab.count(css(".aimed")) == 0
  tab.press("h")
  expect status(tab) == "Tilt right. It takes 1 tilt from here."
  tilt(tab, "right")
  expect tab.is_disabled("Hint")
}

test "a hint says how far back a dead end began" {
  // The first tilt is right. After the second, the coaster is three more knocks away: one too many.
  tab = open_game()
  tilt(tab, "left right up")
  tab.press("h")
  expect status(tab) == "There's no way to serve it from here. Undo 2 tilts."
}
