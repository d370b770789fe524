import test_tabs { BrowserTab, css, open_blank_tab }
import ./player { color_at, figure, is_bare, open_game, status, watch }

with test_tabs

const tray = css(".tray")

fn pull_left(tab: BrowserTab) {
  tab.point_at(tray, 200.0, 200.0)
  tab.pointer_down()
  tab.point_at(tray, 140.0, 215.0)
}

// Tilting the first tray left would send its bottle to the bottom left corner.
fn has_ghost(tab: BrowserTab) -> Bool { not is_bare(color_at(tab, 4, 0.5, 3.6)) }

test "a drag shows where the bottle would stop, and tilts when it's let go" {
  tab = open_game()
  expect not has_ghost(tab)
  pull_left(tab)
  expect has_ghost(tab) and figure(tab, "tilts") == "0"
  tab.pointer_up()
  watch(tab)
  expect status(tab) == "Tilted left, with 1 collision."
}

test "a drag that's brought back, or a click, tilts nothing" {
  tab = open_game()
  pull_left(tab)
  tab.point_at(tray, 195.0, 200.0)
  expect not has_ghost(tab)
  tab.pointer_up()
  tab.click(tray)
  expect figure(tab, "tilts") == "0"
}

test "a key that's pressed during a drag calls the drag off" {
  tab = open_game()
  pull_left(tab)
  tab.press("up")
  tab.point_at(tray, 100.0, 215.0)
  tab.pointer_up()
  expect figure(tab, "tilts") == "1"
}

test "opening a dialog calls the drag off" {
  tab = open_game()
  pull_left(tab)
  tab.press("?")
  tab.pointer_up()
  expect figure(tab, "tilts") == "0"
}

test "pointing at a button previews its tilt" {
  tab = open_game()
  tab.hover("Tilt left")
  expect has_ghost(tab)
  tab.hover("Menu")
  expect not has_ghost(tab)
}

test "a swipe tilts, unless it's canceled or a second finger joins it" {
  tab = open_blank_tab()
  tab.add_touch_screen()
  tab.visit("/")
  tab.finger_down(tray, 200.0, 200.0)
  tab.finger_move(tray, 200.0, 100.0)
  tab.cancel_touch()
  tab.finger_down(tray, 200.0, 200.0)
  tab.finger_move(tray, 200.0, 100.0)
  tab.finger_down(tray, 50.0, 50.0, finger: 2)
  tab.finger_up(finger: 2)
  tab.finger_up()
  expect figure(tab, "tilts") == "0"
  tab.finger_down(tray, 200.0, 200.0)
  tab.finger_move(tray, 200.0, 100.0)
  tab.finger_up()
  watch(tab)
  expect status(tab) == "Tilted up, with 1 collision."
}
