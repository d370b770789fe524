import test_tabs { BrowserTab, css }
import ./player { figure, open_game, status, tilt }

with test_tabs

fn stars_on(tab: BrowserTab, selector: Str) -> Text? {
  tab.attribute(css("{selector} .stars"), "aria-label")
}

test "the best score is kept, through a worse game and a reload" {
  tab = open_game()
  expect figure(tab, "best") == "–"
  tilt(tab, "right left up right")
  expect status(tab) == "Served in 4 tilts. That's 1 over par."
  expect figure(tab, "best") == "4" and stars_on(tab, ".stamp") == "2 of 3 stars"
  tab.press("r")
  tilt(tab, "left up right")
  expect figure(tab, "best") == "3" and stars_on(tab, ".stamp") == "3 of 3 stars"
  tab.press("r")
  tilt(tab, "right left up right")
  expect stars_on(tab, ".stamp") == "2 of 3 stars"
  tab.reload()
  expect figure(tab, "best") == "3" and figure(tab, "tilts") == "0"
}

test "the menu adds up the stars, and a reload comes back to the chosen tray" {
  set_time_limit(120s)
  tab = open_game()
  tilt(tab, "right left up right")
  player.choose(tab, "After You")
  tilt(tab, "down right")
  tab.reload()
  expect tab.texts(css(".ticket h2")) == ["After You"]
  tab.press("m")
  expect figure(tab, "total") == "5 of 72 stars" and tab.count(css(".tray-card")) == 24
  expect stars_on(tab, "[aria-current=true]") == "3 of 3 stars"
}

test "the tray can't be tilted from behind the menu, and closing that loses nothing" {
  tab = open_game()
  tilt(tab, "left")
  tab.click("Menu")
  tab.press("up")
  tab.press("escape")
  expect figure(tab, "tilts") == "1"
  tilt(tab, "up")
  expect figure(tab, "tilts") == "2"
}

test "choosing the tray that's already out starts it over, and that can be undone" {
  tab = open_game()
  tilt(tab, "left up")
  tab.press("m")
  tab.press("enter")
  expect figure(tab, "tilts") == "0"
  tab.press("z")
  expect figure(tab, "tilts") == "2"
}

test "a win is saved even if another tray is chosen before it has played out" {
  set_time_limit(120s)
  tab = open_game()
  for key in ["left", "up", "right"] { tab.press(key) }
  player.choose(tab, "Bank Shot")
  expect figure(tab, "tilts") == "0" and not tab.is_visible("Next tray")
  player.choose(tab, "First Order")
  expect figure(tab, "best") == "3"
}

test "two tabs keep each other's scores" {
  set_time_limit(120s)
  first = open_game()
  second = open_game()
  player.choose(second, "Sticky Business")
  tilt(second, "right left")
  tilt(first, "left up right")
  second.press("m")
  expect figure(second, "total") == "6 of 72 stars"
}

test "saved scores that can't be read are ignored" {
  tab = open_game()
  tab.store(:local, "do-not-shake.scores", "[1, 2")
  tab.reload()
  tilt(tab, "left up right")
  expect figure(tab, "best") == "3"
}

test "the menu's top buttons stay in view as it scrolls, and cover no tray that has the focus" {
  set_time_limit(120s)
  (width, height) = each((1280, 800), (320, 568), (844, 390), (455, 256))
  tab = open_game("/?tray=24")
  tab.resize(width, height)
  tab.click("Menu")
  expect not tab.overflows_horizontally(css(".picker, .specials button"))
  for _ in 0..2 {
    top = tab.bounding_box(css(".picker > header"))
    expect top.y >= 0.0 and top.y + top.height < F64(height) / 2.0
    expect not tab.bounding_box(css(".tray-card:focus")).overlaps(top)
    for _ in 0..13 { tab.press("shift+tab") }
    tab.press("tab")
  }

  tab.click("Make a tray")
  expect tab.is_visible(css(".editor"))
}
