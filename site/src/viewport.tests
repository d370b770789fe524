// What the tests of the page's fit share: a phone, and whether things are in view.
import test_tabs { BoundingBox, BrowserTab, css, open_blank_tab }

// A touch screen has larger buttons than a window of the same size.
pub fn open_phone(address: Str, width: Int, height: Int, is_calm: Bool = true) -> BrowserTab {
  tab = open_blank_tab(browser: if is_calm { "phone" } else { "animated phone" })
  tab.add_touch_screen()
  tab.set_frame_rate(5)
  tab.set_reduced_motion(is_calm)
  tab.resize(width, height)
  tab.visit(address)
  tab
}

pub fn fits_across(box: BoundingBox, width: Int) -> Bool {
  box.x >= 0.0 and box.x + box.width <= F64(width)
}

pub fn is_in_view(box: BoundingBox, width: Int, height: Int) -> Bool {
  fits_across(box, width) and box.y >= 0.0 and box.y + box.height <= F64(height)
}

// Each target matches just one thing, and all of that is in the window.
pub fn expect_in_view(tab: BrowserTab, targets: [Str], width: Int, height: Int) {
  for target in targets { expect is_in_view(tab.bounding_box(target), width, height) }
}

// The tray and each match for `words` are wholly in the window, and none of those lies on the tray.
pub fn expect_in_view_beside(tab: BrowserTab, tray: Str, words: Str, width: Int, height: Int) {
  picture = tab.bounding_box(css(tray))
  expect is_in_view(picture, width, height)
  for box in tab.bounding_boxes(css(words)) {
    expect is_in_view(box, width, height) and not box.overlaps(picture)
  }
}

pub fn expect_to_fit_across(tab: BrowserTab, width: Int) {
  expect not tab.overflows_horizontally(css("html, dialog, .controls"))
  for box in tab.bounding_boxes(css("button, canvas, h1, dialog")) {
    expect fits_across(box, width)
  }
}
