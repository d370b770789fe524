import test_tabs { BrowserTab, css, open_blank_tab }
import ./player { color_at, figure, is_bare, layout, open_game, status, tilt, watch }

with test_tabs

const tray = css(".tray")

fn pull_left(tab: BrowserTab) {
  tab.point_at(tray, 200.0, 200.0)
  tab.pointer_down()
  tab.point_at(tray, 140.0, 215.0)
}

// Tilting the first tray left would send its bottle to the bottom left corner.
fn has_ghost(tab: BrowserTab) -> Bool { not is_bare(color_at(tab, 4, 0.5, 3.6)) }

test "a drag shows where the bottle would stop, and tilts when it's let go" {
  tab = open_game()
  expect not has_ghost(tab)
  pull_left(tab)
  expect has_ghost(tab) and figure(tab, "tilts") == "0"
  tab.pointer_up()
  watch(tab)
  expect status(tab) == "Tilted left, with 1 collision."
}

test "a drag that's brought back, or a click, tilts nothing" {
  tab = open_game()
  pull_left(tab)
  tab.point_at(tray, 195.0, 200.0)
  expect not has_ghost(tab)
  tab.pointer_up()
  tab.click(tray)
  expect figure(tab, "tilts") == "0"
}

test "a key that's pressed during a drag calls the drag off" {
  tab = open_game()
  pull_left(tab)
  tab.press("up")
  tab.point_at(tray, 100.0, 215.0)
  tab.pointer_up()
  expect figure(tab, "tilts") == "1"
}

test "opening a dialog calls the drag off" {
  tab = open_game()
  pull_left(tab)
  tab.press("?")
  tab.pointer_up()
  expect figure(tab, "tilts") == "0"
}

test "pointing at a button previews its tilt" {
  tab = open_game()
  tab.hover("Tilt left")
  expect has_ghost(tab)
  tab.hover("Menu")
  expect not has_ghost(tab)
}

test "a swipe tilts, unless it's canceled or a second finger joins it" {
  tab = open_blank_tab()
  tab.add_touch_screen()
  tab.visit("/")
  tab.finger_down(tray, 200.0, 200.0)
  tab.finger_move(tray, 200.0, 100.0)
  tab.cancel_touch()
  tab.finger_down(tray, 200.0, 200.0)
  tab.finger_move(tray, 200.0, 100.0)
  tab.finger_down(tray, 50.0, 50.0, finger: 2)
  tab.finger_up(finger: 2)
  tab.finger_up()
  expect figure(tab, "tilts") == "0"
  tab.finger_down(tray, 200.0, 200.0)
  tab.finger_move(tray, 200.0, 100.0)
  tab.finger_up()
  watch(tab)
  expect status(tab) == "Tilted up, with 1 collision."
}

// The button that's lit, which is the one for the tilt that's previewed.
fn lit(tab: BrowserTab) -> Text? {
  if tab.count(css(".aimed")) == 0 { none } else { tab.attribute(css(".aimed"), "aria-label") }
}

test "Shift with an arrow previews until Escape, and changes nothing" {
  tab = open_game()
  tilt(tab, "right")
  tab.press("z")
  before = (layout(tab), status(tab), tab.stored_keys(:local))
  for direction in Direction.all {
    tab.press("shift+{direction.name}")
    expect lit(tab) == "Tilt {direction.name}" and has_ghost(tab) == (direction == :left)
  }

  expect (layout(tab), status(tab), tab.stored_keys(:local)) == before
  expect figure(tab, "tilts") == "0" and tab.is_disabled("Undo") and tab.is_enabled("Redo")
  tab.press("escape")
  expect not has_ghost(tab)
}

test "a key's preview ends at a tilt, undo, redo, restart or dialog, even an idle one" {
  set_time_limit(120s)
  tab = open_game()
  for keys in ["down", "z", "y", "r", "m escape", "? escape", "right", "z", "y", "r"] {
    tab.press("shift+left")
    expect lit(tab) == "Tilt left"
    for key in keys.words() { tab.press(key) }
    watch(tab)
    expect lit(tab) is none
  }

  tab.press("shift+left")
  tab.press_in("Tilt down", "enter")
  watch(tab)
  expect status(tab).starts_with("Nothing can slide down") and lit(tab) is none
}

test "a key's preview ends when Back brings out another tray" {
  tab = open_game()
  player.choose(tab, "Bank Shot")
  tab.press("shift+left")
  expect lit(tab) == "Tilt left"
  tab.back()
  expect lit(tab) is none
}

test "a key's preview outlasts the pointer's leaving, a click, and letting Shift go first" {
  tab = open_game()
  tab.hover("Tilt up")
  tab.press("shift+left")
  tab.click(tray)
  tab.key_down("shift")
  tab.key_down("left")
  tab.key_up("shift")
  tab.key_repeat("left")
  tab.key_up("left")
  expect has_ghost(tab) and figure(tab, "tilts") == "0"
}

test "each kind of preview replaces a key's for good, and a key's replaces each kind" {
  tab = open_game()
  tab.press("shift+right")
  tab.hover("Tilt up")
  expect lit(tab) == "Tilt up"
  tab.hover("Menu")
  expect lit(tab) is none
  tab.press("shift+right")
  tab.press("h")
  expect lit(tab) == "Tilt left"
  tab.press("shift+right")
  tab.press("escape")
  expect lit(tab) is none
  tab.press("shift+right")
  pull_left(tab)
  expect lit(tab) == "Tilt left"
  tab.press("shift+up")
  tab.pointer_up()
  expect lit(tab) == "Tilt up" and figure(tab, "tilts") == "0"
}

test "a key's preview waits for a turn to play out, and doesn't show on a served or lost tray" {
  set_time_limit(120s)
  tab = open_game()
  for key in ["left", "shift+up"] { tab.press(key) }
  expect lit(tab) is none
  watch(tab)
  expect lit(tab) == "Tilt up"
  tilt(tab, each("up right", "right left right left"))
  tab.press("shift+down")
  expect tab.is_disabled("Hint") and lit(tab) is none
}
