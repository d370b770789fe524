// What has to be in view on a phone.
import test_tabs { BrowserTab, css, open_blank_tab }
import ./editor/maker { notice, square }
import ./player { status, tilt }

with test_tabs

// A touch screen has larger buttons than a window of the same size.
fn open_phone(address: Str, width: Int, height: Int) -> BrowserTab {
  tab = open_blank_tab(browser: "phone")
  tab.add_touch_screen()
  tab.set_frame_rate(5)
  tab.set_reduced_motion(true)
  tab.resize(width, height)
  tab.visit(address)
  tab
}

fn expect_to_fit_across(tab: BrowserTab, width: Int) {
  expect not tab.overflows_horizontally(css("html, dialog, .controls"))
  for box in tab.bounding_boxes(css("button, canvas, h1, dialog")) {
    expect box.x >= 0.0 and box.x + box.width <= F64(width)
  }
}

test "on a narrow touch screen, nothing is cut off at the side" {
  set_time_limit(120s)
  (width, height) = each((320, 568), (344, 882))
  tab = open_phone("/?tray=1", width, height)
  expect_to_fit_across(tab, width)
  tilt(tab, "left up right")
  expect tab.is_visible("Next tray")
  expect_to_fit_across(tab, width)
  for button in ["Menu", "Make a tray"] {
    tab.tap(button)
    expect_to_fit_across(tab, width)
  }

  tab.visit("/?tray=6")
  tilt(tab, "down right")
  expect tab.is_visible("Again on ice")
  expect_to_fit_across(tab, width)
}

test "with touch, every screen fits every width from 320 pixels, either way up" {
  set_time_limit(240s)
  (query, keys, buttons) = each(
    ("tray=24", "", ""),
    ("tray=6", "down right", ""),
    ("special=2027-01-09&ice=1", "", ""),
    ("own=6x3-A1u4A2-B1u4B2-C1u4C2-sA2-sB2-sC2", "down down", ""),
    ("tray=1", "", "How to play"),
    ("own=6x3-A1u0F3", "right", "Menu"),
    ("tray=1", "", "Menu, Edit a copy"),
    ("tray=1", "", "Menu, Make a tray"),
  )

  tab = open_phone("/?{query}", 390, 844)
  tab.store(:local, "do-not-shake.draft", `"6x6-A1u0A1-B1u0-C1u0-D1u0-E1u0-F1u0-sA1"`)
  tilt(tab, keys)
  for button in buttons.split_text(", ") {
    if button != "" { tab.tap(button) }
  }

  for width in [320, 330, 344, 360, 375, 412, 480, 481, 567, 568, 607, 608, 640, 705, 833, 1024] {
    for height in [300, 900] {
      tab.resize(width, height)
      expect_to_fit_across(tab, width)
    }
  }
}

// The tray and each match for `words` are wholly in the window, and none of those lies on the tray.
fn expect_in_view(tab: BrowserTab, tray: Str, words: Str, width: Int, height: Int) {
  picture = tab.bounding_box(css(tray))
  said = tab.bounding_boxes(css(words))
  expect not said.any(box => box.overlaps(picture))
  for box in said + [picture] {
    expect box.x >= 0.0 and box.x + box.width <= F64(width)
    expect box.y >= 0.0 and box.y + box.height <= F64(height)
  }
}

test "on a phone held sideways, a hint and the whole tray are in view" {
  set_time_limit(120s)
  (width, height) = each((750, 342), (667, 331), (568, 280))
  tab = open_phone("/?tray=2", width, height)
  tilt(tab, "up left up")
  tab.tap("Hint")
  expect status(tab) == "There's no way to serve it from here. Undo 3 tilts."
  expect_in_view(tab, ".tray", ".message p", width, height)
}

test "and so is the editor's reason for refusing an edit" {
  tab = open_phone("/?tray=2", 800, 280)
  for target in ["Menu", "Edit a copy", square("A2"), "Add glass"] { tab.tap(target) }
  expect notice(tab) == "A glass shares its square with nothing."
  expect_in_view(tab, ".board", "#notice", 800, 280)
}
