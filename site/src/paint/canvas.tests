import test_tabs { BrowserTab, css, wait }
import ../player { open_game }

with test_tabs

fn pixels(tab: BrowserTab, selector: Str) -> Text {
  ["width", "height"].map(side => tab.attribute(css(selector), side) else "unset").join(" by ")
}

test "each canvas has the shape of its tray, and the pixels for its place on the page" {
  set_time_limit(120s)
  tab = open_game("/?tray=2")
  tab.resize(1280, 800)
  wait(400ms)
  expect pixels(tab, ".tray canvas") == "720 by 593"
  tab.click("How to play")
  for number in 1..=3 {
    expect pixels(tab, ".lesson:nth-of-type({number}) canvas") == "600 by 240"
  }

  for button in ["Close", "Menu"] { tab.click(button) }
  expect pixels(tab, "[aria-current=true] canvas") == "240 by 197"
  tab.click("Edit a copy")
  expect pixels(tab, ".board canvas") == "560 by 461"
}
