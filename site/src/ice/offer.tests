// The Again on ice button.
import test_tabs { BrowserTab, css, wait }
import ../player { bottles, choose, figure, open_game, status, tilt, title, total }
import ../viewport { expect_in_view }

with test_tabs

fn choices(tab: BrowserTab) -> List<Text> { tab.texts(css(".message button")) }

test "a served tray can be served again on ice, and then leads on to the next ordinary one" {
  set_time_limit(120s)
  tab = open_game()
  choose(tab, "After You")
  tilt(tab, "down right")
  expect choices(tab) == ["Next tray", "Again on ice"]
  tab.click("Again on ice")
  expect title(tab) == "After You, on ice" and tab.address() == "/?tray=6&ice=1"
  expect tab.texts(css(".tip"))
    == ["Straight from the cooler: every bottle that had fizz has one less."]
  expect bottles(tab) == "C2 0, C1 3, C4 2" and choices(tab) == []
  expect ["par", "tilts", "best"].map(id => figure(tab, id)) == ["5", "0", "–"]
  tilt(tab, "right left right down left")
  expect tab.attribute(css(".stamp .stars"), "aria-label") == "3 of 3 stars"
  expect choices(tab) == ["Next tray"]
  tab.click("Next tray")
  expect title(tab) == "Chain Reaction" and tab.address() == "/?tray=7"
  expect total(tab) == "3 of 72 stars"
  tab.back()
  expect title(tab) == "After You, on ice" and figure(tab, "best") == "5"
  tab.back()
  expect title(tab) == "After You" and figure(tab, "best") == "2"
}

test "Enter still means Next tray, and each tray offers its own second helping" {
  set_time_limit(120s)
  tab = open_game("/?tray=2")
  tilt(tab, "right left")
  tab.press("z")
  expect choices(tab) == []
  tab.press("y")
  expect choices(tab) == ["Next tray", "Again on ice"]
  tab.press("enter")
  expect title(tab) == "Special Delivery"
  tilt(tab, "left down")
  for key in ["tab", "enter"] { tab.press(key) }
  expect title(tab) == "Special Delivery, on ice"
  tab.visit("/")
  expect title(tab) == "Special Delivery"
}

test "Again on ice comes back to where the iced surprise was left" {
  set_time_limit(120s)
  tab = open_game("/?surprise=7&ice=1")
  tilt(tab, "right")
  tab.visit("/?surprise=7")
  tilt(tab, "up up left down")
  tab.click("Again on ice")
  expect title(tab) == "Surprise No. 7, on ice" and figure(tab, "tilts") == "1"
  expect status(tab) == "Back where you left off."
}

test "a tray with no iced version shows Next tray alone" {
  set_time_limit(120s)
  (query, keys) = each(
    ("tray=1", "left up right"),
    ("own=4x4-C4u1C2-gA1-gD2", "left up right"),
    ("tray=8", "left down right"),
  )

  tab = open_game("/?{query}")
  tilt(tab, keys)
  wait(1s)
  expect choices(tab) == ["Next tray"]
}

test "both buttons fit beside the message, and on a phone they need no scrolling" {
  set_time_limit(120s)
  tab = open_game("/?tray=6")
  tilt(tab, "down right")
  for (width, height) in [(360, 700), (320, 568), (667, 390), (844, 390), (1280, 800)] {
    tab.resize(width, height)
    expect not tab.overflows_horizontally(css("html, .message, .message button"))
    expect tab.bounding_box(css(".message p")).width >= 120.0
    expect_in_view(tab, ["Next tray", "Again on ice", "Undo"], width, height)
  }
}

test "a tray that's too tangled on ice shows Next tray alone, even with the connection cut" {
  set_time_limit(120s)
  tab = open_game("/?surprise=7642")
  if each(false, true) { tab.set_network(:offline) }
  tilt(tab, "up down up down right down")
  wait(1s)
  expect choices(tab) == ["Next tray"]
}
