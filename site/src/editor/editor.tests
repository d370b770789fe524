import test_tabs { css }
import ../player { is_bare, status, watch }
import ../viewport { expect_in_view, open_phone }
import ./maker { at, copy_link, open_draft, square, verdict }

with test_tabs

test "a tray is made, shared and played by touch on a phone" {
  set_time_limit(120s)
  tab = open_phone("/", 360, 700, is_calm: false)
  for target in [
    "Menu", "Make a tray", "Fewer columns", "Fewer rows", square("C4"), "Add bottle", "Fizz 2",
    "Fizz 0", "Coaster for bottle 1", "Move coaster 1", square("C2"), square("D2"), "Add glass",
    square("A1"), "Add glass", copy_link,
  ] {
    tab.tap(target)
  }

  expect verdict(tab) == "Par 3. It needs no eruption."
  expect tab.copied()?.ends_with("/?own=4x4-C4u0C2-gA1-gD2") == true
  for target in ["Play it", "Tilt left", "Tilt up", "Tilt right"] { tab.tap(target) }
  watch(tab)
  expect status(tab) == "Served in 3 tilts. That can't be beaten."
}

test "the editor fits, and the verdict, tray and notice stay in view as the controls are used" {
  set_time_limit(240s)
  tab = open_draft(each("6x6-A1u0A1-B1u0-C1u0-D1u0-E1u0-F1u0-sA1", "3x6-A1u0A1-sA1"))
  for (width, height) in [(320, 568), (390, 800), (640, 400), (844, 390), (1280, 800)] {
    tab.resize(width, height)
    tab.click("Fizz 4")
    expect not tab.overflows_horizontally(css("html, .editor, .controls, .judge, .bench button"))
    expect tab.bounding_box(square("A1")).width >= 28.0
    expect_in_view(tab, [css("#verdict"), css(".board"), css("#notice"), "Close"], width, height)
  }
}

test "each square's button lies over that square of the picture, which follows each edit" {
  tab = open_draft("6x3-A1u0B1-A2u0-A3u0C1")
  at(tab, "F3", ["Add glass"])
  board = tab.bounding_box(css(".board canvas"))
  [glass, bare, first, third] = ["F3", "E3", "B1", "C1"].map(name => {
    box = tab.bounding_box(square(name))
    (x, y) = (box.x + 0.12 * box.width, box.y + 0.5 * box.height)
    tab.color_at(css(".board canvas"), x - board.x, y - board.y)
  }) else panic("there are four")

  // The coasters of bottles 1 and 3 are cherry and blueberry.
  expect glass.b > glass.r and is_bare(bare)
  expect first.r > first.b + 100 and third.b > third.r + 100
}

test "nothing that's done at random in the editor breaks the page" {
  set_time_limit(240s)
  open_draft("5x5-C2l0D3-C1l4-C4d3-gA1-gE1-gE4-sD3").run_random_steps(60)
}
