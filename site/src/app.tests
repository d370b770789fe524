import test_tabs { css }
import ./player { bottles, figure, layout, lines, open_game, status, tilt, watch }

with test_tabs

test "the buttons tilt the tray, and a tilt that moves nothing isn't counted" {
  tab = open_game()
  tab.click("Tilt down")
  expect status(tab) == "Nothing can slide down, so that tilt wasn't counted."
  expect figure(tab, "tilts") == "0" and lines(tab) == ["Cherry", "fizz 0/5"]
  expect tab.is_disabled("Undo")
  tab.click("Tilt left")
  watch(tab)
  expect status(tab) == "Tilted left, with 1 collision."
  expect figure(tab, "tilts") == "1" and lines(tab) == ["Cherry", "fizz 1/5"]
}

test "a tray is served, and the next one starts afresh" {
  tab = open_game()
  tilt(tab, "left up right")
  expect status(tab) == "Served in 3 tilts. That can't be beaten."
  expect lines(tab) == ["Cherry", "on coaster", "fizz 3/5"]
  tab.press("left")
  expect figure(tab, "tilts") == "3"
  tab.press("enter")
  expect tab.texts(css("hgroup > *")) == ["Breakfast · 2 of 6", "Sticky Business"]
  expect figure(tab, "tilts") == "0" and figure(tab, "par") == "2" and tab.is_disabled("Undo")
  tilt(tab, "right")
  expect status(tab) == "Tilted right. Bottle 2 erupted."
  expect lines(tab) == ["Cherry", "fizz 3/5", "Spare", "empty"]
  expect layout(tab)
    == "A tray of 5 columns and 4 rows. Bottle 1 at E2, cap down, coaster at D2. "
      + "Bottle 2 at D4, cap up. Glasses at C1, B3. Syrup at D2, D3, D4."
}

test "README.md's example plays as it's shown" {
  tab = open_game("/?tray=2")
  expect bottles(tab) == "B2 1, A2 4"
  for (key, message, order, spare) in [
    ("right", "Tilted right. Bottle 2 erupted.", "E2", "D4"),
    ("left", "Served in 2 tilts. That can't be beaten.", "D2", "A4"),
  ] {
    tilt(tab, key)
    expect status(tab) == message
    expect layout(tab).contains("1 at {order}, cap down, coaster at D2. Bottle 2 at {spare}")
    expect layout(tab).ends_with("Glasses at C1, B3. Syrup at D2, D3, D4.")
  }

  expect tab.attribute(css(".stamp .stars"), "aria-label") == "3 of 3 stars"
}

test "shaking the order loses it, and the last tilt can be taken back" {
  tab = open_game()
  tilt(tab, "up down up down up")
  expect status(tab) == "The cherry erupted, and the order has to arrive sealed."
  tab.press("left")
  expect figure(tab, "tilts") == "5" and figure(tab, "best") == "–"
  tab.click("Take it back")
  expect figure(tab, "tilts") == "4" and lines(tab) == ["Cherry", "fizz 4/5"]
}

test "a loss names each ordered bottle that erupted" {
  tab = open_game("/?own=3x3-A2u4A1-C2u4C1-sA1-sC1")
  tilt(tab, "down")
  expect status(tab) == "The cherry and the blueberry erupted, and the order has to arrive sealed."
  expect tab.is_visible("Take it back")
}

test "undo, redo and restart, of which restart can be undone too" {
  tab = open_game()
  expect tab.is_disabled("Undo") and tab.is_disabled("Redo") and tab.is_disabled("Restart")
  tilt(tab, "left up")
  tab.click("Undo")
  expect figure(tab, "tilts") == "1" and lines(tab) == ["Cherry", "fizz 1/5"]
  tab.click("Redo")
  tab.click("Restart")
  expect figure(tab, "tilts") == "0" and lines(tab) == ["Cherry", "fizz 0/5"]
  tab.press("z")
  expect figure(tab, "tilts") == "2" and lines(tab) == ["Cherry", "fizz 2/5"]
  tab.press("z")
  tab.press("y")
  tab.press("r")
  tab.press("r")
  tab.press("z")
  expect figure(tab, "tilts") == "2"
}

test "a win isn't announced early, and undoing it halfway leaves nothing behind" {
  tab = open_game()
  tilt(tab, "left up")
  tab.press("right")
  expect status(tab) == "" and not tab.is_visible("Next tray")
  expect lines(tab) == ["Cherry", "fizz 2/5"]
  tab.press("z")
  test_tabs.wait(2s)
  expect status(tab) == "Undone." and lines(tab) == ["Cherry", "fizz 2/5"]
  tilt(tab, "right")
  expect tab.is_visible("Next tray")
}

test "a held key tilts only once" {
  tab = open_game()
  tab.key_down("left")
  tab.press("z")
  tab.key_repeat("left")
  expect figure(tab, "tilts") == "0"
}

test "the sound stays off after a reload" {
  tab = open_game()
  expect tab.attribute("Sound", "aria-pressed") == "true"
  tab.click("Sound")
  tab.reload()
  expect tab.attribute("Sound", "aria-pressed") == "false"
}
