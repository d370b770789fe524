import test_tabs { BrowserTab, css, open_blank_tab, wait }
import ./editor/maker { edit_a_copy, kept, verdict }
import ./player { choose, figure, follow_hints, layout, open_game, status, tilt, title }

test "each day has its own special, and each number its own surprise" {
  today = time.date(Clock.now())
  tomorrow = today.plus_days(1) else panic("there's no tomorrow")
  (first, second) = (of_the_day(today), of_the_day(tomorrow))
  expect first.title != second.title and first.puzzle != second.puzzle
  expect surprise(1).title != surprise(2).title and surprise(1).puzzle != surprise(2).puzzle
}

test "today's special can be served at par, and keeps its tray and its score" with test_tabs {
  set_time_limit(120s)
  tab = open_game()
  tab.click("Menu")
  tab.click("Today's special")
  expect tab.texts(css(".ticket h2")) == ["Special of {time.date(Clock.now())}"]
  first_seen = layout(tab)
  follow_hints(tab, figure(tab, "par").to_int() else panic("no par"))
  expect status(tab).ends_with("That can't be beaten.")
  tab.reload()
  tab.click("Menu")
  expect figure(tab, "total") == "0 of 72 stars"
  tab.click("Today's special")
  expect layout(tab) == first_seen and figure(tab, "best") == figure(tab, "par")
}

test "after the last tray on the menu come the surprises" with test_tabs {
  set_time_limit(120s)
  tab = open_game()
  choose(tab, "Last Call")
  tilt(tab, "up left down right left right up right")
  tab.click("Next tray")
  expect tab.is_visible("Off the menu")
  first_seen = layout(tab)
  tab.click("Menu")
  tab.click("Surprise me")
  expect tab.is_visible("Off the menu") and layout(tab) != first_seen
}

fn heading(tab: BrowserTab) -> Text { tab.texts(css("hgroup p")).join("") }

test "a special's address gives the menu's tray, and only today's is headed so" with test_tabs {
  set_time_limit(120s)
  tab = open_game()
  tab.click("Menu")
  tab.click("Today's special")
  from_menu = layout(tab)
  tab.visit("/?special=2027-03-01")
  expect layout(tab) == from_menu and heading(tab) == "Today's special"
  for date in ["2027-02-14", "2027-03-02"] {
    tab.visit("/?special={date}")
    expect title(tab) == "Special of {date}" and heading(tab) == "Daily special"
  }
}

test "today and tomorrow are the player's own, and move on at midnight" with test_tabs {
  set_time_limit(120s)
  tab = open_blank_tab()

  // It's just after 23:00 on February 28 there.
  tab.set_time_zone("Pacific/Honolulu")
  tab.visit("/?special=2027-03-02")
  expect status(tab) == "There's no such tray."
  tab.visit("/?special=2027-02-28")
  tab.hide()
  wait(58m)
  expect heading(tab) == "Today's special"
  wait(2m)
  expect heading(tab) == "Daily special"
  tab.show()
  tab.click("Menu")
  tab.click("Today's special")
  expect title(tab) == "Special of 2027-03-01" and heading(tab) == "Today's special"
}

test "the first and last addresses open, and so does the slowest surprise to make" with test_tabs {
  set_time_limit(120s)
  tab = open_game("/?special=2000-01-01")
  expect title(tab) == "Special of 2000-01-01"
  for number in [1, 40_645, 99_999] {
    tab.visit("/?surprise={number}")
    expect title(tab) == "Surprise No. {number}"
  }
}

// Links, scores and kept tilts all go by a tray's number or date, so that must never mean another.
test "a made-up tray never changes" with test_tabs {
  set_time_limit(120s)
  (query, draft) = each(
    ("surprise=1", "5x5-B5u1C3-C4d1D4-C5r2-C1u2-gB2-gD3-gE3"),
    ("surprise=40645", "5x5-C2r1A1-D1u0C5-B1d2-E5l3-gE1-gB2-gA3-gD3-gA5"),
    ("surprise=99999", "5x5-C2l1A1-E1u1C1-B2l4-C3u2-gD3-gA4-gA5"),
    ("special=2000-01-01", "5x5-B2r1A1-E1l0B5-C5u4-B4l4-gA2-gB3-gD3-gC4-gE5"),
  )

  tab = open_game("/?{query}")
  edit_a_copy(tab)
  expect kept(tab) == draft and verdict(tab) == "Par 6."
}
