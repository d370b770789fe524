// The address bar, and the browser's Back and Forward.
import test_tabs { css }
import ./player { choose, figure, layout, lines, open_game, status, tilt, title }

with test_tabs

test "Back returns to a half-played tray, which is fresh again once it's served" {
  set_time_limit(120s)
  tab = open_game()
  choose(tab, "After You")
  tilt(tab, "down")
  choose(tab, "First Order")
  expect tab.address() == "/?tray=1"
  tab.back()
  expect tab.address() == "/?tray=6" and status(tab) == "Back where you left off."
  expect figure(tab, "tilts") == "1" and layout(tab).contains("Bottle 1 at C3")
  expect lines(tab)[..2] == ["Cherry", "fizz 3/5"]
  tilt(tab, "right")
  expect status(tab) == "Served in 2 tilts. That can't be beaten."
  expect tab.attribute(css(".stamp .stars"), "aria-label") == "3 of 3 stars"
  tab.reload()
  expect title(tab) == "After You" and figure(tab, "tilts") == "0" and figure(tab, "best") == "2"
}

test "the history has each tray that was chosen, and no tilt or restart" {
  set_time_limit(120s)
  tab = open_game()
  tilt(tab, "left up right")
  tab.press("enter")
  for key in ["right", "z", "y", "m", "enter"] { tab.press(key) }
  var trays: List<(Text, Text)> = [("/?tray=1", "First Order"), ("/?tray=2", "Sticky Business")]
  tab.click("Menu")
  tab.click("Today's special")
  trays.push(("/?special=2027-03-01", "Special of 2027-03-01"))
  tab.click("Menu")
  tab.click("Surprise me")
  trays.push(("/?surprise={title(tab).replace("Surprise No. ", "")}", title(tab)))
  for i in reverse 0..3 {
    tab.back()
    expect (tab.address(), title(tab)) == trays[i]
  }

  for i in 1..4 {
    tab.forward()
    expect (tab.address(), title(tab)) == trays[i]
  }
}

test "the plain address opens the last tray chosen from the menu, and not one that was linked" {
  set_time_limit(120s)
  tab = open_game()
  choose(tab, "Bank Shot")
  tab.visit("/?tray=17")
  expect title(tab) == "The Long Way Round"
  tab.visit("/?from=chat")
  expect title(tab) == "Bank Shot" and status(tab).starts_with("Drag the tray")
  tab.visit("/?tray=25")
  expect title(tab) == "Bank Shot" and status(tab) == "There's no such tray."
}

test "a bad address opens what the plain one would, and says so" {
  set_time_limit(120s)
  tab = open_game()
  for query in [
    "tray=0", "tray=25", "tray=six", "surprise=-7", "surprise=100000", "special=2027-02-30",
    "special=2027-03-03", "tray=2&surprise=7", "tray=%ff%",
  ] {
    tab.visit("/?{query}")
    expect title(tab) == "First Order" and status(tab) == "There's no such tray."
  }

  tilt(tab, "left")
  expect status(tab) == "Tilted left, with 1 collision."
}

test "a bad address says so even if the tray that it opens is half played or lost" {
  tab = open_game()
  tilt(tab, "left right left right left")
  tab.visit("/?tray=0")
  expect status(tab) == "There's no such tray." and figure(tab, "tilts") == "5"
  tab.click("Take it back")
  tab.visit("/?tray=0")
  expect status(tab) == "There's no such tray." and figure(tab, "tilts") == "4"
}

test "choosing the tray that a link opened is a restart, which can be undone" {
  tab = open_game("/?tray=17&from=chat")
  tilt(tab, "right")
  tab.reload()
  choose(tab, "The Long Way Round")
  expect figure(tab, "tilts") == "0" and tab.address() == "/?tray=17"
  tab.press("z")
  expect figure(tab, "tilts") == "1"
}

test "a special and a surprise are kept apart, and come back by their addresses" {
  set_time_limit(120s)
  tab = open_game("/?surprise=7")
  tilt(tab, "up")
  surprise = layout(tab)
  tab.visit("/?special=2027-02-14")
  expect figure(tab, "tilts") == "0"
  tilt(tab, "down")
  special = layout(tab)
  tab.visit("/?surprise=7")
  expect figure(tab, "tilts") == "1" and layout(tab) == surprise
  tab.back()
  expect figure(tab, "tilts") == "1" and layout(tab) == special
}

test "a page that the browser revives shows its tray as it was last left" {
  tab = open_game("/?tray=17")
  tilt(tab, "right")
  tab.fire_event(css(".diner"), "pagehide")
  tab.store(:local, "do-not-shake.tilts/The Long Way Round", "right up", is_heard: false)
  tab.fire_event(css(".diner"), "pageshow")
  expect figure(tab, "tilts") == "2" and status(tab) == "Back where you left off."
}
