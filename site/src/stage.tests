import test_tabs { BrowserTab, TestColor, css, wait }
import ./player { choose, color_at, is_bare, open_game, status, tilt, title }
import ./viewport { expect_in_view }

with test_tabs

fn is_red(color: TestColor) -> Bool { color.r > color.g + 70 and color.b > color.g }

fn is_icy(color: TestColor) -> Bool { color.b > color.r + 20 }

fn is_amber(color: TestColor) -> Bool { color.r > 190 and 120 < color.g < 170 and color.b < 90 }

fn is_dark(color: TestColor) -> Bool { color.r < 120 and color.g < 100 }

fn is_gold(color: TestColor) -> Bool { color.r > 245 and 195 < color.g < 225 and color.b < 110 }

fn is_coral(color: TestColor) -> Bool { color.r > 245 and 90 < color.g < 125 and color.b < 100 }

// The lamps beside an upright bottle, from the bottom up.
fn lamps(tab: BrowserTab, columns: Int, column: F64, row: F64) -> List<Bool> {
  List.filled_by(5, i => color_at(tab, columns, column + 0.87, row + 0.78 - 0.14 * F64(i)).r > 240)
}

test "the canvas shows each thing on its square, and a lamp for each level of fizz" {
  tab = open_game()
  expect is_icy(color_at(tab, 4, 3.18, 1.5)) and is_bare(color_at(tab, 4, 1.18, 3.5))
  expect is_red(color_at(tab, 4, 2.12, 1.5)) and is_red(color_at(tab, 4, 2.6, 3.85))
  expect lamps(tab, 4, 2.0, 3.0) == [false, false, false, false, false]
  tilt(tab, "left up")
  wait(1s)
  expect is_bare(color_at(tab, 4, 2.6, 3.85)) and is_red(color_at(tab, 4, 0.6, 1.85))
  expect lamps(tab, 4, 0.0, 1.0) == [true, true, false, false, false]
}

test "a stripe is painted where the bottle flew, and undoing wipes it up" {
  set_time_limit(120s)
  tab = open_game()
  wait(400ms)
  choose(tab, "Sticky Business")
  tilt(tab, "right")
  wait(2s)

  // The canvas has changed from a square to the shape of this tray, which is 5 by 4 inside its rim.
  box = tab.bounding_box(css(".tray canvas"))
  expect (box.width / box.height).is_near(5.68 / 4.68, 0.01)
  expect is_amber(color_at(tab, 5, 3.5, 2.5)) and is_bare(color_at(tab, 5, 3.5, 0.5))
  tab.press("z")
  expect is_bare(color_at(tab, 5, 3.5, 2.5))
}

test "bottles that fill together are tagged while they wait, and go in that order" {
  set_time_limit(120s)
  tab = open_game()
  choose(tab, "Window Seats")
  tab.press("right")
  wait(600ms)

  // Bottle 3 has stopped at E2 and bottle 4 at F1, and a tag lies across the neck of each.
  expect is_dark(color_at(tab, 6, 4.08, 1.32)) and is_dark(color_at(tab, 6, 5.08, 0.32))
  wait(4s)
  expect status(tab) == "Tilted right. Bottle 3 erupted, then 4 erupted."
  expect is_bare(color_at(tab, 6, 4.08, 1.32))
}

// The colors in a small patch of a tray with six columns, from its top left corner.
fn patch(tab: BrowserTab, left: F64, top: F64) -> List<TestColor> {
  square = tab.bounding_box(css(".tray")).width / 6.68
  List.filled_by(24, i => {
    (x, y) = (left + 0.03 * F64(i % 4), top + 0.025 * F64(i / 4))
    tab.color_at(css(".tray canvas"), (x + 0.34) * square, (y + 0.34) * square)
  })
}

test "a preview marks just the bottles that would gain, and points a full one away from its cap" {
  set_time_limit(120s)
  tab = open_game()
  choose(tab, "The Long Way Round")
  tilt(tab, "left")

  // Bottle 3 has four levels, and is resting on a glass at D2.
  tab.hover("Tilt left")
  wait(400ms)
  expect tab.count(css(".aimed")) == 1 and not patch(tab, 3.66, 1.14).any(is_gold)

  // It would hit the rim at F2, with its cap to the right.
  tab.hover("Tilt right")
  wait(400ms)
  expect patch(tab, 5.66, 1.14).any(is_gold) and is_coral(color_at(tab, 6, 4.88, 1.42))
}

// Where there's ink in the digit of the tag on F2. Fonts differ, so this can only be compared
// with another reading.
fn digit_on_tag(tab: BrowserTab) -> List<Bool> { patch(tab, 5.13, 1.11).map(is_dark) }

test "a bottle that erupts third is painted with the same tag from the preview on" {
  set_time_limit(120s)
  tab = open_game()
  choose(tab, "The Long Way Round")
  tilt(tab, "left")
  tab.hover("Tilt right")
  wait(400ms)
  previewed = digit_on_tag(tab)

  // Bottle 3 waits at F2 while bottle 2 is about to go, and then it's the only one left.
  tab.press("right")
  wait(1200ms)
  expect digit_on_tag(tab) == previewed
  wait(1900ms)
  expect digit_on_tag(tab) == previewed

  // By this other way, it's the first to erupt from that square.
  tab.press("r")
  tilt(tab, "right left")
  tab.hover("Menu")
  tab.hover("Tilt right")
  wait(400ms)
  first = digit_on_tag(tab)
  tab.press("right")
  wait(800ms)
  expect digit_on_tag(tab) == first and first != previewed
}

test "the tray and its message fit on a phone, either way up" {
  set_time_limit(120s)
  tab = open_game()
  choose(tab, "Last Call")
  for (width, height) in [(360, 700), (844, 390)] {
    tab.resize(width, height)
    expect not tab.overflows_horizontally(css("html"))
    expect_in_view(tab, [css(".message"), "Undo"], width, height)
  }
}

test "on a phone, a tall tray leaves the row with Undo in view, whatever the message says" {
  set_time_limit(120s)
  (code, keys) = each(
    ("3x6-A6u0A2-sA2", ""),
    ("3x6-A6u0A2-sA2", "up"),
    ("3x6-A6u4A2-B6u4B2-C6u4C2-sA2-sB2-sC2", "up down"),
    ("4x6-A6u0A2-sA2", ""),
  )

  tab = open_game("/?own={code}")
  tilt(tab, keys)
  expect title(tab) == "Homemade tray"
  for (width, height) in [(360, 700), (375, 667), (390, 844), (412, 915), (768, 1024)] {
    tab.resize(width, height)
    expect not tab.overflows_horizontally(css("html"))
    parts = [".tray", ".tilt-up", ".tilt-down", ".tilt-left", ".tilt-right", ".tools"]
    for part in parts { expect_in_view(tab, [css(part)], width, height) }
  }
}

test "the tray can be seen in a laptop's window at 300% zoom" {
  tab = open_game()
  tab.resize(455, 256)
  expect tab.bounding_box(css(".tray")).width >= 192.0
}

test "in a window of any shape, the tray is big enough to play, and the ticket covers nothing" {
  set_time_limit(120s)
  tab = open_game()
  choose(tab, "Last Call")
  tilt(tab, "up left down right left right up right")
  for width in 320..=1000 by 20 {
    for height in [200, 380, 520, 700, 1000] {
      tab.resize(width, height)
      expect tab.bounding_box(css(".tray")).width >= 192.0
      expect not tab.overflows_horizontally(css("html, .ticket, .message"))
      ticket = tab.bounding_box(css(".ticket"))
      for target in [css(".tray"), css(".stamp"), css(".message")] {
        box = tab.bounding_box(target)
        expect box.x >= 0.0 and not box.overlaps(ticket)
      }
    }
  }
}

test "nothing that's clicked at random breaks the page" {
  set_time_limit(240s)
  open_game().run_random_steps(60)
}
