// What the page tests share.
import test_tabs { BrowserTab, becomes_true, css, open_blank_tab }

// Every frame is really painted, so the tests ask for few of them.
pub fn open_game() -> BrowserTab {
  tab = open_blank_tab()
  tab.set_frame_rate(5)
  tab.visit("/")
  tab
}

pub fn status(tab: BrowserTab) -> Text { tab.texts(css(".message p")).join("") }

pub fn figure(tab: BrowserTab, id: Str) -> Text { tab.texts(css("#{id}")).join("") }

// The words on each bottle's line of the ticket, without its number.
pub fn lines(tab: BrowserTab) -> List<Text> { tab.texts(css(".ticket li span:not(.number-dot)")) }

pub fn watch(tab: BrowserTab) { expect becomes_true(10s, () => status(tab) != "") }

// Presses each arrow key in turn, and watches the last tilt to its end.
pub fn tilt(tab: BrowserTab, keys: Str) {
  for key in keys.words() { tab.press(key) }
  watch(tab)
}

pub fn choose(tab: BrowserTab, title: Str) {
  tab.click("Menu")
  tab.click(css(".tray-card .title", text: title))
}
