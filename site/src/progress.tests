import test_tabs { BrowserTab, css }
import ./player { choose, figure, layout, lines, open_game, status, tilt, title }
import ./words

with test_tabs

const back = "Back where you left off."

fn open_long_way() -> BrowserTab { open_game("/?tray=17") }

fn is_fresh(tab: BrowserTab) -> Bool {
  figure(tab, "tilts") == "0" and status(tab) == words.how_to_tilt and tab.is_disabled("Undo")
}

test "a reload in the middle of a turn comes back to its end, and Undo goes on from there" {
  set_time_limit(120s)
  tab = open_long_way()
  tilt(tab, "right")
  tab.press("up")
  expect status(tab) == ""
  tab.reload()
  expect figure(tab, "tilts") == "2" and status(tab) == back
  expect lines(tab) == ["Cherry", "fizz 4/5", "Spare", "empty", "Spare", "empty"]
  expect ["1 at C1", "2 at D2", "3 at F1"].all(bottle => layout(tab).contains(bottle))
  syrup = layout(tab).cut_text("Syrup at ").1 else panic("there's no syrup")
  expect syrup.replace(".", "").split_text(", ").list().sorted() == ["D2", "E2", "F1", "F2"]
  tab.click("Undo")
  expect lines(tab) == ["Cherry", "fizz 1/5", "Spare", "fizz 4/5", "Spare", "fizz 3/5"]
  expect ["1 at E5", "2 at F5", "3 at F2"].all(bottle => layout(tab).contains(bottle))
  expect not layout(tab).contains("Syrup") and tab.is_enabled("Redo")
  tab.reload()
  expect figure(tab, "tilts") == "1" and tab.is_disabled("Redo")
}

test "a lost tray comes back lost, and can be taken back" {
  tab = open_game()
  tilt(tab, "left right left right left")
  tab.reload()
  expect status(tab) == "The cherry erupted, and the order has to arrive sealed."
  expect figure(tab, "tilts") == "5"
  tab.click("Take it back")
  expect figure(tab, "tilts") == "4" and lines(tab) == ["Cherry", "fizz 4/5"]
  expect layout(tab).contains("Bottle 1 at D4")
}

test "the menu and Next tray come back to a tray, unless it was left served" {
  set_time_limit(120s)
  tab = open_game()
  tilt(tab, "left")
  choose(tab, "Sticky Business")
  expect is_fresh(tab)
  tilt(tab, "right")
  choose(tab, "First Order")
  expect figure(tab, "tilts") == "1" and status(tab) == back
  tilt(tab, "up right")
  tab.click("Next tray")
  expect status(tab) == back and lines(tab) == ["Cherry", "fizz 3/5", "Spare", "empty"]
  choose(tab, "First Order")
  expect is_fresh(tab) and figure(tab, "best") == "3"
}

test "a redo, a restart and an undone restart or win are kept, but nothing from before a restart" {
  set_time_limit(120s)
  (keys, tilts) =
    each(("z y", 2), ("r", 0), ("r z", 2), ("r right", 1), ("right z", 2), ("right z y", 0))
  tab = open_game()
  for key in "left up {keys}".words() { tab.press(key) }
  tab.reload()
  for left in reverse 0..=tilts {
    expect figure(tab, "tilts") == "{left}" and tab.is_disabled("Undo") == (left == 0)
    tab.press("z")
  }
}

test "Undo and Redo go to and fro across the place where a tray came back" {
  tab = open_game()
  tilt(tab, "left up")
  tab.reload()
  for (key, tilts) in [
    ("z", 1), ("right", 2), ("r", 0), ("z", 2), ("z", 1), ("z", 0), ("z", 0), ("y", 1), ("y", 2),
  ] {
    tab.press(key)
    expect figure(tab, "tilts") == "{tilts}"
  }

  expect layout(tab).contains("Bottle 1 at D4")
}

test "of two tabs on one tray, the later change is kept, and neither game changes" {
  set_time_limit(120s)
  first = open_long_way()
  second = open_long_way()
  tilt(first, "right")
  expect is_fresh(second)
  tilt(second, "up")
  expect layout(first).contains("Bottle 1 at E5") and figure(first, "tilts") == "1"
  expect layout(second).contains("Bottle 1 at C4") and figure(second, "tilts") == "1"
  expect layout(open_long_way()).contains("Bottle 1 at C4")

  // Leaving the tray isn't a change.
  choose(first, "First Order")
  choose(first, "The Long Way Round")
  expect layout(first).contains("Bottle 1 at C4")
}

test "a tray whose tilts can't be read or played is fresh, and the old scores still count" {
  set_time_limit(120s)
  tab = open_game()
  tab.store(:local, "do-not-shake.scores", `{"best":{"First Order":4},"last_opened":""}`)
  for text in ["[1, 2", "left left", "left up right"] {
    tab.store(:local, "do-not-shake.tilts/First Order", text)
    tab.reload()
    expect is_fresh(tab) and figure(tab, "best") == "4"
  }

  tab.store(:local, "do-not-shake.tilts/First Order", "left up")
  tab.reload()
  expect figure(tab, "tilts") == "2"
}

test "with no room to keep a tilt, the game goes on, and doesn't come back to an earlier one" {
  tab = open_game()
  tilt(tab, "left")
  tab.set_storage_full(true)
  tilt(tab, "up")
  expect figure(tab, "tilts") == "2"
  tab.reload()
  expect is_fresh(tab)
}

test "what an earlier version saved still opens, for every kind of tray" {
  set_time_limit(120s)
  tab = open_game()
  best = `{"After You":3,"After You, on ice":5,"Surprise No. 7":8,"4x4-C4u0C2-gA1-gD2":4}`
  tab.store(:local, "do-not-shake.scores", `{"best":` + best + `,"last_opened":"Bank Shot"}`)
  tab.store(:local, "do-not-shake.tilts/After You, on ice", "down")
  tab.store(:local, "do-not-shake.tilts/4x4-C4u0C2-gA1-gD2", "left up")
  tab.store(:local, "do-not-shake.yours", `{"pars":{"4x4-C4u0C2-gA1-gD2":3}}`)
  tab.visit("/")
  expect title(tab) == "Bank Shot"
  tab.click("Menu")
  expect figure(tab, "total") == "2 of 72 stars"
  expect tab.texts(css(".yours .title")) == ["4 by 4, par 3"]
  expect tab.attribute(css(".yours .stars"), "aria-label") == "2 of 3 stars"
  for (query, figures) in [
    ("tray=6", "0 2 3"),
    ("tray=6&ice=1", "1 5 5"),
    ("surprise=7", "0 4 8"),
    ("own=4x4-C4u0C2-gA1-gD2", "2 3 4"),
  ] {
    tab.visit("/?{query}")
    expect ["tilts", "par", "best"].map(id => figure(tab, id)).join(" ") == figures
  }
}
