// What has to be in view on a phone.
import test_tabs { BrowserTab, css, open_blank_tab }
import ./player { tilt }

with test_tabs

// A touch screen has larger buttons than a window of the same size.
fn open_phone(address: Str, width: Int, height: Int) -> BrowserTab {
  tab = open_blank_tab(browser: "phone")
  tab.add_touch_screen()
  tab.set_frame_rate(5)
  tab.set_reduced_motion(true)
  tab.resize(width, height)
  tab.visit(address)
  tab
}

fn expect_to_fit_across(tab: BrowserTab, width: Int) {
  expect not tab.overflows_horizontally(css("html, dialog, .controls"))
  for box in tab.bounding_boxes(css("button, canvas, h1, dialog")) {
    expect box.x >= 0.0 and box.x + box.width <= F64(width)
  }
}

test "on a narrow touch screen, nothing is cut off at the side" {
  set_time_limit(120s)
  (width, height) = each((320, 568), (344, 882))
  tab = open_phone("/?tray=1", width, height)
  expect_to_fit_across(tab, width)
  tilt(tab, "left up right")
  expect tab.is_visible("Next tray")
  expect_to_fit_across(tab, width)
  for button in ["Menu", "Make a tray"] {
    tab.tap(button)
    expect_to_fit_across(tab, width)
  }

  tab.visit("/?tray=6")
  tilt(tab, "down right")
  expect tab.is_visible("Again on ice")
  expect_to_fit_across(tab, width)
}
