import test_tabs { becomes_true, css }
import ./editor/maker
import ./editor/words
import ./player { figure, layout, lines, open_game, status, tilt, title }

const first_order = "/?own=4x4-C4u0C2-gA1-gD2"

test "the verdict is the first that applies" {
  for (text, verdict) in [
    ("5x5", Verdict.no_order),
    ("4x4-C4u0", :no_order),
    ("4x4-C4u0C4-A1d4", :served),
    ("4x4-C4u0C2", :no_way),
    ("6x6-C3u0A1-E2l4-B5r4-E5d3-C1d4-D4u4-gB1-gA2", :too_tangled),
  ] {
    expect code.read(text).map(it => judge(it)) == verdict
  }
}

test "an address that's malformed, breaks a limit or gets no par is bad" with test_tabs {
  set_time_limit(120s)
  tab = open_game()
  for text in [
    "", "4x4-C4u0", "4x4-C4u0C4", "4x4-C4u0C2", "7x4-C4u0C2-sC2", "4x4-C4u5C2-sC2",
    "4x4-C4u0C2-gC4-sC2", "4x4-C4u0C2-gE1-sC2", "4x4-C4u0C2-C4d1-sC2", "4x4-C4u0C2-sC2&tray=2",
    "4x4-C4u0C2-sC2&own=4x4-C4u0C2-sC2",
  ] {
    tab.visit("/?own={text}")
    expect title(tab) == "First Order" and status(tab) == "There's no such tray."
  }

  tab.visit("/?own=4x4-C4u0C2-sC2&from=chat")
  expect title(tab) == "Homemade tray" and figure(tab, "par") == "1"
  tilt(tab, "up")
  expect status(tab) == "Served in 1 tilt. That can't be beaten."
  expect lines(tab) == ["Cherry", "on coaster", "fizz 0/5"]
}

test "kept tilts and Best belong to the exact layout, however it's written" with test_tabs {
  set_time_limit(120s)
  tab = open_game("/?own=4x4-C4u0C2-gD2-gA1")
  tilt(tab, "left")
  tab.click("Copy link")
  expect tab.copied()?.ends_with(first_order) == true
  tab.visit(first_order)
  expect status(tab) == "Back where you left off." and figure(tab, "tilts") == "1"
  expect layout(tab).contains("Bottle 1 at A4")
  others = ["/?own=4x4-C4u1C2-gA1-gD2", "/?tray=1"]
  for other in others {
    tab.visit(other)
    expect figure(tab, "tilts") == "0"
  }

  tab.back()
  tab.back()
  tilt(tab, "up right")
  expect figure(tab, "best") == "3"
  expect tab.attribute(css(".stamp .stars"), "aria-label") == "3 of 3 stars"
  for other in others {
    tab.visit(other)
    expect figure(tab, "best") == "–"
  }

  tab.press("m")
  expect figure(tab, "total") == "0 of 72 stars"
}

test "the plain address never opens a homemade tray, and Next tray is a surprise" with test_tabs {
  set_time_limit(120s)
  tab = open_game(first_order)
  tilt(tab, "left up right")
  tab.click("Next tray")
  expect title(tab).starts_with("Surprise No.")
  tab.back()
  expect title(tab) == "Homemade tray" and figure(tab, "best") == "3"
  tab.visit("/")
  expect title(tab) == "First Order"
}

test "a tray is too tangled only once the check has met 20,000 different positions" {
  set_time_limit(120s)
  for (text, said) in [
    ("5x5-E1d0A5-D2u0D1-A3u3-A2d3-gE3-gB4-gE5", "Par 17."),
    ("4x4-C2r0A1-B3u3-A3l2-B1l4-D3l3-D1d2-gC1-gB2-gC3-gB4-gC4", "It can't be served."),
    ("5x5-E4l0E2-D2u0E3-D1d1-B3r1-gA1-gC3-gB4-gD4", "It's too tangled to check."),
  ] {
    expect code.read(text).map(it => words.of_verdict(judge(it))) == said
  }
}

test "a tray of 17 tilts gets its par in the editor, and its address opens" with test_tabs {
  set_time_limit(120s)
  text = "5x5-E1d0A5-D2u0D1-A3u3-A2d3-gE3-gB4-gE5"
  tab = maker.open_draft(text)
  expect becomes_true(10s, () => maker.verdict(tab) != "Checking…")
  expect maker.verdict(tab) == "Par 17."
  tab.visit("/?own={text}")
  expect title(tab) == "Homemade tray" and figure(tab, "par") == "17"
  tilt(tab, "right up up left down down down up right down down left up up up right left")
  expect tab.attribute(css(".stamp .stars"), "aria-label") == "3 of 3 stars"
}
