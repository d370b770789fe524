import test_tabs { becomes_true, css, wait }
import ./player { figure, follow_hints, lines, open_game, slow_hint, status, tilt }

with test_tabs

test "a hint names the next tilt and lights its button, but doesn't make it" {
  tab = open_game()
  tab.click("Hint")
  expect status(tab) == "Tilt left. It takes 3 tilts from here."
  expect tab.attribute(css(".aimed"), "aria-label") == "Tilt left" and figure(tab, "tilts") == "0"
  tilt(tab, "left up")
  expect tab.count(css(".aimed")) == 0
  tab.press("h")
  expect status(tab) == "Tilt right. It takes 1 tilt from here."
  tilt(tab, "right")
  expect tab.is_disabled("Hint")
}

test "a hint says how far back a dead end began" {
  // The first tilt is right. After the second, the coaster is three more knocks away: one too many.
  tab = open_game()
  tilt(tab, "left right up")
  tab.press("h")
  expect status(tab) == "There's no way to serve it from here. Undo 2 tilts."
}

const tangled = "/?own=6x6-F1r0C4-B5l3-B2u3-A6u0A4-B3u4-E4r4-gF2-gE3-gF4-gA5"

test "following the hints serves a homemade tray in par, and so does another way" {
  set_time_limit(240s)
  tab = open_game(tangled)
  expect figure(tab, "par") == "8"
  expect lines(tab).filter(it => not it.starts_with("fizz"))
    == ["Cherry", "Spare", "Spare", "Blueberry", "Spare", "Spare"]
  follow_hints(tab, 8, may_be_slow: true)
  expect status(tab) == "Served in 8 tilts. That can't be beaten."
  tab.press("r")
  tilt(tab, "up up left right up up left down")
  expect status(tab) == "Served in 8 tilts. That can't be beaten."
}

test "a hint that gives up says so, and says that there's no way only when it's certain" {
  set_time_limit(240s)
  tab = open_game(tangled)
  tilt(tab, "left")
  expect slow_hint(tab) == "I can't see a way from here. Undo 1 tilt."
  tilt(tab, "right")
  expect slow_hint(tab) == "There's no way to serve it from here. Undo 2 tilts."
}

test "a slow hint is dropped if the game has moved on" {
  tab = open_game("/?own=4x4-C4u0C2-gA1-gD2")
  tilt(tab, "left")
  tab.press("h")
  expect status(tab) == "Looking for a way…"
  tab.press("z")
  wait(1s)
  expect status(tab) == "Undone." and tab.count(css(".aimed")) == 0
}

test "following the hints serves an iced tray in a par of 17" {
  set_time_limit(240s)
  tab = open_game("/?tray=19&ice=1")
  expect figure(tab, "par") == "17"
  follow_hints(tab, 17, may_be_slow: true)
  expect status(tab) == "Served in 17 tilts. That can't be beaten."
}

test "a hint on ice says how far back a dead end began" {
  tab = open_game("/?tray=2&ice=1")
  tilt(tab, "up left up")
  expect slow_hint(tab) == "There's no way to serve it from here. Undo 1 tilt."
  tab.press("z")
  expect slow_hint(tab).starts_with("Tilt ")
}

test "a hint on ice gives up as one on a homemade tray does" {
  set_time_limit(240s)
  tab = open_game("/?tray=22&ice=1")
  tilt(tab, "down left left left")
  expect slow_hint(tab) == "I can't see a way from here. Undo 1 tilt."
  tab.press("z")
  expect slow_hint(tab).ends_with("It takes 10 tilts from here.")
  tilt(tab, "up right down")
  expect slow_hint(tab) == "There's no way to serve it from here. Undo 2 tilts."
}

test "a hint comes at once on the menu's trays, and on ice if the way is near" {
  (query, hint) = each(
    ("tray=24", "Tilt up. It takes 8 tilts from here."),
    ("tray=2&ice=1", "Tilt right. It takes 4 tilts from here."),
  )

  tab = open_game("/?{query}")
  tab.press("h")
  expect status(tab) == hint
}

test "a hint on ice says that it's looking if the way is far" {
  set_time_limit(120s)
  tab = open_game("/?tray=19&ice=1")
  tab.press("h")
  expect status(tab) == "Looking for a way…"
  expect becomes_true(10s, () => status(tab) == "Tilt right. It takes 17 tilts from here.")
}
