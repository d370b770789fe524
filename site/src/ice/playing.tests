// Opening and playing a tray on ice.
import test_tabs { css }
import ../editor/maker { edit_a_copy, kept, verdict }
import ../player { bottles, choose, figure, open_game, status, tilt, title, total }

with test_tabs

test "an iced tray has its own kept tilts, and Back and Copy link lead to it" {
  set_time_limit(120s)
  tab = open_game("/?ice=1&tray=6")
  tilt(tab, "down")
  expect status(tab).contains("collisions") and bottles(tab) == "C4 2, C3 4, C5 4"
  tab.press("h")
  expect status(tab) == "Tilt left. It takes 4 tilts from here."
  tab.visit("/?tray=6")
  expect title(tab) == "After You" and figure(tab, "tilts") == "0" and figure(tab, "par") == "2"
  tab.click("Copy link")
  expect tab.copied()?.ends_with("/?tray=6") == true
  tab.back()
  expect title(tab) == "After You, on ice" and figure(tab, "tilts") == "1"
  expect status(tab) == "Back where you left off."
  tab.click("Copy link")
  expect tab.copied()?.ends_with("/?tray=6&ice=1") == true
  tab.click("Undo")
  expect bottles(tab) == "C2 0, C1 3, C4 2"
  tilt(tab, "right")
  tab.click("Restart")
  expect bottles(tab) == "C2 0, C1 3, C4 2" and figure(tab, "tilts") == "0"
}

test "a lower par on ice earns the ordinary tray nothing" {
  set_time_limit(120s)
  tab = open_game("/?tray=16&ice=1")
  expect title(tab) == "Window Seats, on ice" and figure(tab, "par") == "3"
  tilt(tab, "right up left")
  expect status(tab) == "Served in 3 tilts. That can't be beaten." and figure(tab, "best") == "3"
  expect total(tab) == "0 of 72 stars"
  tab.visit("/?tray=16")
  expect figure(tab, "par") == "5" and figure(tab, "best") == "–"
}

test "two tabs on one tray, iced and not, leave each other's tilts and Best alone" {
  set_time_limit(120s)
  (ordinary, iced) = (open_game("/?tray=6"), open_game("/?tray=6&ice=1"))
  tilt(iced, "right left")
  tilt(ordinary, "down right")
  iced.reload()
  expect figure(iced, "tilts") == "2" and figure(iced, "best") == "–"
  ordinary.press("z")
  tilt(iced, "right down left")
  ordinary.reload()
  expect figure(ordinary, "tilts") == "1" and figure(ordinary, "best") == "2"
  expect figure(iced, "best") == "5" and total(iced) == "3 of 72 stars"
}

test "a surprise and a special can be served on ice, and lead to a surprise" {
  set_time_limit(120s)
  (query, name, keys) = each(
    ("surprise=7", "Surprise No. 7", "right up left right down"),
    ("special=2027-01-09", "Special of 2027-01-09", "right up left down up left"),
  )

  tab = open_game("/?{query}&ice=1")
  par = keys.words().list().size
  expect title(tab) == "{name}, on ice" and figure(tab, "par") == "{par}"
  tilt(tab, keys)
  expect status(tab) == "Served in {par} tilts. That can't be beaten."
  tab.click("Next tray")
  expect tab.address().starts_with("/?surprise=") and not tab.address().contains("ice")
}

test "today's special is still headed so on ice" {
  tab = open_game("/?special=2027-03-01&ice=1")
  expect tab.texts(css("hgroup > *")) == ["Today's special", "Special of 2027-03-01, on ice"]
}

test "Edit a copy takes the iced tray" {
  tab = open_game("/?tray=2&ice=1")
  edit_a_copy(tab)
  expect kept(tab) == "5x4-B2d0D2-A2u3-gC1-gB3" and verdict(tab) == "Par 4."
}

test "the menu doesn't list an iced tray, and leads to the ordinary one without restarting it" {
  set_time_limit(120s)
  tab = open_game("/?tray=6&ice=1")
  tilt(tab, "down")
  tab.press("m")
  expect tab.count(css(".tray-card")) == 24 and tab.count(css("[aria-current=true]")) == 0
  tab.press("escape")
  choose(tab, "After You")
  expect tab.address() == "/?tray=6" and bottles(tab) == "C2 0, C1 4, C4 3"
  tab.back()
  expect title(tab) == "After You, on ice" and figure(tab, "tilts") == "1"
}

test "an address with bad ice, or for a tray with no iced version, opens the plain one" {
  set_time_limit(120s)
  tab = open_game()
  for query in [
    "ice=1", "tray=1&ice=1", "tray=6&ice=0", "tray=6&ice=2", "tray=6&ice=1&ice=1",
    "own=4x4-C4u1C2-gA1-gD2&ice=1", "tray=8&ice=1",
  ] {
    tab.visit("/?{query}")
    expect title(tab) == "First Order" and status(tab) == "There's no such tray."
    expect tab.address() == "/?tray=1"
  }
}

test "the iced address of a tray that's too tangled is bad, with no wait" {
  set_time_limit(120s)
  tab = open_game("/?surprise={each(7642, 97_999, 5855, 41)}&ice=1")
  expect tab.count(css("dialog")) == 0
  expect title(tab) == "First Order" and status(tab) == "There's no such tray."
  expect tab.address() == "/?tray=1"
}
