// What has to be in view on a phone.
import test_tabs { css }
import ./editor/maker { copy_link, notice, square }
import ./link { Copier }
import ./player { Refusing, status, tilt }
import ./rules/grid { Cell }
import ./viewport { expect_in_view_beside, expect_to_fit_across, open_phone }

with test_tabs

test "on a narrow touch screen, nothing is cut off at the side" {
  set_time_limit(120s)
  (width, height) = each((320, 568), (344, 882))
  tab = open_phone("/?tray=1", width, height)
  expect_to_fit_across(tab, width)
  tilt(tab, "left up right")
  expect tab.is_visible("Next tray")
  expect_to_fit_across(tab, width)
  for button in ["Menu", "Make a tray"] {
    tab.tap(button)
    expect_to_fit_across(tab, width)
  }

  tab.visit("/?tray=6")
  tilt(tab, "down right")
  expect tab.is_visible("Again on ice")
  expect_to_fit_across(tab, width)
}

test "with touch, every screen fits every width from 320 pixels, either way up" {
  set_time_limit(240s)
  (query, keys, buttons) = each(
    ("tray=24", "", ""),
    ("tray=6", "down right", ""),
    ("special=2027-01-09&ice=1", "", ""),
    ("own=6x3-A1u4A2-B1u4B2-C1u4C2-sA2-sB2-sC2", "down down", ""),
    ("tray=1", "", "How to play"),
    ("own=6x3-A1u0F3", "right", "Menu"),
    ("tray=1", "", "Menu, Edit a copy"),
    ("tray=1", "", "Menu, Make a tray"),
  )

  tab = open_phone("/?{query}", 390, 844)
  tab.store(:local, "do-not-shake.draft", `"6x6-A1u0A1-B1u0-C1u0-D1u0-E1u0-F1u0-sA1"`)
  tilt(tab, keys)
  for button in buttons.split_text(", ") {
    if button != "" { tab.tap(button) }
  }

  for width in [320, 330, 344, 360, 375, 412, 480, 481, 567, 568, 607, 608, 640, 705, 833, 1024] {
    for height in [300, 900] {
      tab.resize(width, height)
      expect_to_fit_across(tab, width)
    }
  }
}

test "on a phone held sideways, a hint and the whole tray are in view" {
  set_time_limit(120s)
  (width, height) = each((750, 342), (667, 331), (568, 280))
  tab = open_phone("/?tray=2", width, height)
  tilt(tab, "up left up")
  tab.tap("Hint")
  expect status(tab) == "There's no way to serve it from here. Undo 3 tilts."
  expect_in_view_beside(tab, ".tray", ".message p", width, height)
}

test "and so is the editor's reason for refusing an edit" {
  tab = open_phone("/?tray=2", 800, 280)
  for target in ["Menu", "Edit a copy", square("A2"), "Add glass"] { tab.tap(target) }
  expect notice(tab) == "A glass shares its square with nothing."
  expect_in_view_beside(tab, ".board", "#notice", 800, 280)
}

// These lie on both sides of each size at which the layout changes.
const sideways: List<(Int, Int)> = [
  (568, 280), (568, 400), (568, 567), (607, 280), (608, 513), (640, 280), (640, 520), (750, 342),
  (832, 513), (832, 800), (833, 280), (833, 512), (833, 513), (932, 430), (1024, 600), (1024, 705),
  (1280, 280), (1280, 800),
]

// The longest thing that's ever said is an address that the browser won't copy. This tray has six
// bottles, and syrup on every square. Down serves it.
fn longest_code() -> Text {
  syrup = List.filled_by(36, i => "-s{Cell { column: i % 6, row: i / 6 }.name()}")
  "6x6-A1u0A2-B1u0B2-C1u0C2-D1u0-E1u0-F1u0{syrup.join("")}"
}

test "in any sideways window, all that the game says is in view" with Copier = Refusing {} {
  set_time_limit(240s)
  (query, keys, button, ending) = each(
    ("tray=24", "up up", "Hint", "."),
    ("tray=6", "down right", "", "That can't be beaten."),
    ("own=3x6-A2u4A1-B2u4B1-C2u4C1-sA1-sB1-sC1", "down", "", "has to arrive sealed."),
    ("own=6x3-A1u0F3", "up", "", "that tilt wasn't counted."),
    ("own={longest_code()}", "", "Copy link", "-sF6"),
    ("own={longest_code()}", "down", "Copy link", "-sF6"),
  )

  tab = open_phone("/?{query}", 568, 280)
  tilt(tab, keys)
  if button != "" { tab.tap(button) }
  expect status(tab).ends_with(ending)
  for (width, height) in sideways {
    tab.resize(width, height)
    expect_in_view_beside(tab, ".tray", ".message p, .message button, .tilt", width, height)
    tray = tab.bounding_box(css(".tray"))
    expect max(tray.width, tray.height) >= 192.0
  }
}

test "and so is all that the editor says" with Copier = Refusing {} {
  set_time_limit(240s)
  (draft, button, ending) = each(
    (longest_code(), copy_link, "-sF6"),
    ("3x6-A1u0-B1u0B1-C1u0C1-A2u0A2", "Coaster for bottle 1", "can have a coaster."),
    ("6x3-A1u0", "Move bottle 1", "for bottle 1."),
  )

  tab = open_phone("/", 568, 280)
  tab.store(:local, "do-not-shake.draft", "\"{draft}\"")
  for target in ["Menu", "Make a tray", button] { tab.tap(target) }
  expect notice(tab).ends_with(ending)
  for (width, height) in sideways {
    tab.resize(width, height)
    expect_in_view_beside(tab, ".board", "#notice, #verdict", width, height)
    expect tab.bounding_box(square("A1")).width >= 28.0
  }
}

test "the stamp on a tall tray's rim is in view too" {
  set_time_limit(120s)
  tab = open_phone("/?own=3x6-A6u0A2-sA2", 568, 280)
  tilt(tab, "up")
  for (width, height) in sideways {
    tab.resize(width, height)
    stamp = tab.bounding_box(css(".stamp"))
    expect stamp.x >= 0.0 and stamp.y >= 0.0
  }
}
