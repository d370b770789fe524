import test_tabs { css, wait }
import ./player { figure, open_game }
import ./rules/helpers { written }
import ./rules/turn { replay }

test "each lesson's tray does what its words say" {
  ends = lessons.map(it => written(replay(diagram.read(it.picture) else panic("unread"), [:right])))
  expect ends == [
    ". . . 1>2 ### (1) / . . . . 2^1 3^3",
    "1^3 . . . . 2>- / 3>- ~~~ ~~~ ~~~ ~~~ ~~~",
    ". . . 1>0 . . / . . . ~~~ . (1)",
  ]
}

test "the help opens by its key, and leaves the game alone" with test_tabs {
  tab = open_game()
  tab.press("?")
  wait(2s)
  expect tab.texts(css(".lesson h3")) == ["Knocks add fizz", "Five is full", "Syrup sticks"]
  expect tab.is_visible("Preview down") and tab.has_text(css("dl.shortcuts"), "Shift")
  tab.press("left")
  tab.click("Close")
  expect tab.count(css(".lesson")) == 0 and figure(tab, "tilts") == "0"
}
