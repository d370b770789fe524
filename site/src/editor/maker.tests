// What the editor's tests share.
import test_tabs { BrowserTab, css }
import ../player { choose, open_game }

pub fn open_editor() -> BrowserTab {
  tab = open_game()
  make_a_tray(tab)
  tab
}

pub fn make_a_tray(tab: BrowserTab) {
  tab.click("Menu")
  tab.click("Make a tray")
}

pub fn edit_a_copy(tab: BrowserTab) {
  tab.click("Menu")
  tab.click("Edit a copy")
}

pub fn open_copy_of(title: Str) -> BrowserTab {
  tab = open_game()
  choose(tab, title)
  edit_a_copy(tab)
  tab
}

pub fn square(name: Str) -> Text { css("#square-{name}") }

// Chooses a square, and then presses some buttons.
pub fn at(tab: BrowserTab, name: Str, buttons: [Str]) {
  tab.click(square(name))
  for button in buttons { tab.click(button) }
}

pub fn open_draft(text: Str) -> BrowserTab {
  tab = open_game()
  tab.store(:local, "do-not-shake.draft", "\"{text}\"")
  make_a_tray(tab)
  tab
}

// The code of the draft that the browser has kept.
pub fn kept(tab: BrowserTab) -> Text {
  (tab.stored(:local, "do-not-shake.draft") else "").replace(`"`, "")
}

// The editor's canvas in words.
pub fn shown(tab: BrowserTab) -> Text {
  tab.attribute(css(".board canvas"), "aria-label") else panic("the canvas has no label")
}

pub fn verdict(tab: BrowserTab) -> Text { tab.texts(css("#verdict")).join("") }

pub fn notice(tab: BrowserTab) -> Text { tab.texts(css("#notice")).join("") }

pub const undo = css(".editor [aria-label=Undo]")
pub const redo = css(".editor [aria-label=Redo]")
pub const copy_link = css(".editor button", text: "Copy link")
