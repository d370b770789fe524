import test_tabs { BrowserTab, css }
import ./player { choose, figure, open_game, status, tilt }

fn picture(tab: BrowserTab) -> Text? { tab.attribute(css(".tray canvas"), "aria-label") }

fn follow_hints(tab: BrowserTab) {
  for _ in 0..(figure(tab, "par").to_int() else panic("no par")) {
    tab.press("h")
    tilt(tab, status(tab).words().list()[1].replace(".", ""))
  }
}

test "each day has its own special, and each number its own surprise" {
  today = time.date(Clock.now())
  tomorrow = today.plus_days(1) else panic("there's no tomorrow")
  (first, second) = (of_the_day(today), of_the_day(tomorrow))
  expect first.title != second.title and first.puzzle != second.puzzle
  expect surprise(1).title != surprise(2).title and surprise(1).puzzle != surprise(2).puzzle
}

test "today's special can be served at par, and keeps its tray and its score" with test_tabs {
  set_time_limit(120s)
  tab = open_game()
  tab.click("Menu")
  tab.click("Today's special")
  expect tab.texts(css(".ticket h2")) == ["Special of {time.date(Clock.now())}"]
  first_seen = picture(tab)
  follow_hints(tab)
  expect status(tab).ends_with("That can't be beaten.")
  tab.reload()
  tab.click("Menu")
  expect figure(tab, "total") == "0 of 72 stars"
  tab.click("Today's special")
  expect picture(tab) == first_seen and figure(tab, "best") == figure(tab, "par")
}

test "after the last tray on the menu come the surprises" with test_tabs {
  set_time_limit(120s)
  tab = open_game()
  choose(tab, "Last Call")
  tilt(tab, "up left down right left right up right")
  tab.click("Next tray")
  expect tab.is_visible("Off the menu")
  first_seen = picture(tab)
  tab.click("Menu")
  tab.click("Surprise me")
  expect tab.is_visible("Off the menu") and picture(tab) != first_seen
}
