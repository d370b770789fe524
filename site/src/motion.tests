// With animations on, the page still stays put on a phone.
import test_tabs { BoundingBox, BrowserTab, css, wait }
import ./player { status, watch }
import ./viewport {
  expect_in_view, expect_in_view_beside, expect_to_fit_across, fits_across, is_in_view, open_phone,
}

with test_tabs

const index_html: [u8] = embed "../index.html"
const page = css("html")
const stamp = css(".stamp")

// The page is no wider than the screen, and a swipe to the left across the title doesn't move it.
fn expect_to_stay_put(tab: BrowserTab, width: Int) {
  title = css("h1")
  before = tab.bounding_box(title)
  tab.finger_down(title, before.width - 2.0, 10.0)
  tab.finger_move(title, 0.0, 10.0)
  tab.finger_up()
  expect tab.bounding_box(title) == before
  expect_to_fit_across(tab, width)
}

// CSS animations go by the real clock, which `wait` doesn't move, so this keeps looking. Only a
// stamp that follows a turn is seen arriving, since one that a step such as Redo brings has landed
// already.
fn expect_stamp_to_land(tab: BrowserTab, place: BoundingBox) {
  for _ in 0..1000 {
    expect not tab.overflows_horizontally(page)
    if tab.bounding_box(stamp) == place { break }
  }

  expect tab.bounding_box(stamp) == place
}

fn tap_tilts(tab: BrowserTab, directions: Str) {
  for direction in directions.words() { tab.tap("Tilt {direction}") }
  watch(tab)
}

// Serves a tray with reduced motion, and then with animations in the tab that's returned. The page
// has to stay put in both, and the stamp has to end in the same place.
fn serve(query: Str, directions: Str, width: Int, height: Int) -> BrowserTab {
  calm = open_phone("/?{query}", width, height)
  tap_tilts(calm, directions)
  expect_to_stay_put(calm, width)
  place = calm.bounding_box(stamp)
  calm.close()

  tab = open_phone("/?{query}", width, height, is_calm: false)
  tap_tilts(tab, directions)
  expect_stamp_to_land(tab, place)
  wait(3s)
  expect_to_stay_put(tab, width)
  tab
}

test "the narrowest phone stays put when a tray is served, and when Redo serves it again" {
  set_time_limit(120s)
  tab = serve("tray=1", "left up right", 320, 568)
  expect tab.count(css(".stamp .earned")) == 3
  expect tab.bounding_boxes(css(".stamp, .stamp .earned")).all(box => is_in_view(box, 320, 568))
  place = tab.bounding_box(stamp)
  tab.tap("Undo")
  expect tab.count(stamp) == 0
  tab.tap("Redo")
  expect_stamp_to_land(tab, place)
  expect_to_stay_put(tab, 320)
}

test "so do ordinary phones, with both buttons in view" {
  set_time_limit(120s)
  (width, height) = each((360, 740), (375, 667), (390, 844), (412, 915))
  tab = serve("tray=6", "down right", width, height)
  expect_in_view(tab, ["Next tray", "Again on ice"], width, height)
}

test "it stays put when the tallest or the widest tray is served" {
  set_time_limit(120s)
  (code, directions) = each(("3x6-A6u0A2-sA2", "up"), ("6x3-A1u0F3", "right down"))
  tab = serve("own={code}", directions, 320, 568)
  expect_in_view(tab, [stamp], 320, 568)
}

test "a phone held sideways stays put, with the stamp, the tray and the message in view" {
  set_time_limit(120s)
  tab = serve("tray=6", "down right", 568, 280)
  expect status(tab) == "Served in 2 tilts. That can't be beaten."
  expect tab.texts(css(".message button")) == ["Next tray", "Again on ice"]
  expect_in_view_beside(tab, ".tray", ".message p, .message button", 568, 280)
  expect_in_view(tab, [stamp], 568, 280)
}

test "a served page still scrolls down to the last bottle, and can be zoomed" {
  set_time_limit(120s)
  tab = serve("tray=1", "left up right", 320, 568)
  last_bottle = css(".ticket li:last-child")
  expect not is_in_view(tab.bounding_box(last_bottle), 320, 568)
  message = css(".message")
  tab.finger_down(message, 10.0, 10.0)
  tab.finger_move(message, 10.0, -350.0)
  tab.finger_up()
  expect is_in_view(tab.bounding_box(last_bottle), 320, 568)
  expect index_html.contains(`<meta name="viewport" content="width=device-width, initial-scale=1">`)
}

test "the stamp comes down from a larger size, even on the narrowest phone" {
  set_time_limit(120s)
  tab = serve("tray=1", "left up right", 320, 568)
  place = tab.bounding_box(stamp)

  // A busy machine may look too late, so it gets several tries.
  var widest = 0.0
  for _ in 0..20 {
    tab.press("z")
    tap_tilts(tab, "right")
    widest = tab.bounding_box(stamp).width
    if widest > 1.2 * place.width { break }
  }

  expect widest > 1.2 * place.width
}

// Follows whatever is moving until the tray and the stamp have been still for several looks.
fn expect_to_fit_while_moving(tab: BrowserTab, width: Int) {
  var last = List<BoundingBox>(), still_looks = 0
  while still_looks < 4 {
    expect not tab.overflows_horizontally(page)
    boxes = tab.bounding_boxes(css(".tray canvas, .stamp, button"))
    expect boxes.all(box => fits_across(box, width))
    still_looks = if boxes == last { still_looks + 1 } else { 0 }
    last = boxes
  }
}

// Each is so high that even the tallest tray has its whole width. The last three lie just past a
// size at which the layout or the stamp's lettering changes.
const upright: List<(Int, Int)> = [
  (320, 900), (360, 900), (412, 1004), (480, 1200), (481, 1200), (568, 1200), (761, 1600),
]

// Down serves each of these: the tallest tray, a square one and the widest.
const shapes: List<Text> = ["3x6-A1u0A6", "4x4-A1u0A4", "6x3-A1u0A3"]

test "however a tray comes to be served, nothing that moves ever passes the side of the screen" {
  set_time_limit(240s)
  tab = open_phone("/?own={shapes[each(0..shapes.size)]}", 320, 568, is_calm: false)
  for (width, height) in upright {
    tab.resize(width, height)

    // By a tilt, by Redo, and by undoing a restart.
    for keys in ["r down", "z y", "r z"] {
      for key in keys.words() { tab.press(key) }
      watch(tab)
      expect tab.count(stamp) == 1
      expect_to_fit_while_moving(tab, width)
    }
  }
}

test "nor does it however far a drag leans the tray" {
  set_time_limit(240s)
  tab = open_phone("/?own={shapes[each(0..shapes.size)]}", 320, 568, is_calm: false)
  tray = css(".tray")
  for (width, height) in upright {
    tab.resize(width, height)
    tab.finger_down(tray, 120.0, 120.0)
    for (x, y) in [(1, 0), (1, 1), (0, 1), (-1, 1), (-1, 0), (-1, -1), (0, -1), (1, -1)] {
      tab.finger_move(tray, F64(120 + 100 * x), F64(120 + 100 * y))
      expect_to_fit_while_moving(tab, width)
    }

    tab.cancel_touch()
  }
}
