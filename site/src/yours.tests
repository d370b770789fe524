import test_tabs { BrowserTab, css, in_row }
import ./player { figure, open_game, status, tilt, title }

with test_tabs

const first = "/?own=4x4-C4u0C2-gA1-gD2"
const second = "/?own=3x6-C4u0C2-sC2"
const third = "/?own=6x3-A1u0F3"

// Opens the menu and reads Your trays.
fn listed(tab: BrowserTab) -> List<Text> {
  tab.click("Menu")
  titles = tab.texts(css(".yours .title"))
  tab.click("Close")
  titles
}

test "a tray is listed once it's tilted, and removing it keeps its score" {
  set_time_limit(120s)
  tab = open_game("/?own=4x4-C4u0C2-gD2-gA1")
  tab.press("down")
  expect listed(tab) == []
  tilt(tab, "left")
  expect listed(tab) == ["4 by 4, par 3"]
  tab.visit(first)
  tilt(tab, "up right")
  tab.click("Menu")
  expect tab.attribute(css(".yours [aria-current=true] .stars"), "aria-label") == "3 of 3 stars"
  tab.click("Remove")
  expect tab.count(css(".yours .tray-card")) == 0
  tab.visit(first)
  expect figure(tab, "best") == "3" and listed(tab) == []
  tilt(tab, "left")
  expect listed(tab) == ["4 by 4, par 3"]
}

test "the newest comes first, from any tab, and each card opens its own tray" {
  set_time_limit(120s)
  (tab, other) = (open_game(first), open_game(second))
  tilt(tab, "left")
  tilt(other, "left")
  tab.visit(third)
  tilt(tab, "right")
  tilt(other, "right")
  expect listed(other) == ["6 by 3, par 2", "3 by 6, par 1", "4 by 4, par 3"]
  tab.click("Menu")
  tab.click(in_row("4 by 4, par 3", "Remove"))
  expect tab.texts(css(".yours .title")) == ["6 by 3, par 2", "3 by 6, par 1"]
  tab.click(css(".yours .title", text: "3 by 6, par 1"))
  expect tab.address() == second and figure(tab, "tilts") == "2"
}

test "nothing that's listed in storage sets out a tray without a solution, or gives a false par" {
  tab = open_game()
  text = `{"pars":{"what":1,"4x4-C4u0C2":2,"4x4-C4u0C2-sC2":4294967295}}`
  tab.store(:local, "do-not-shake.yours", text)
  tab.reload()
  tab.click("Menu")
  expect tab.count(css(".yours .tray-card")) == 2
  tab.click(css(".yours .title", text: "4 by 4, par 2"))
  expect title(tab) == "First Order" and status(tab) == "There's no such tray."
  tab.click("Menu")
  tab.click(css(".yours .title", text: "4 by 4, par 4294967295"))
  expect figure(tab, "par") == "1" and listed(tab)[0] == "4 by 4, par 1"
}

test "a homemade copy of a menu's tray is marked alone, and choosing it again is a restart" {
  set_time_limit(120s)
  tab = open_game("/?tray=2")
  tab.visit(first)
  tilt(tab, "left")
  tab.click("Menu")
  expect tab.texts(css("[aria-current=true] .title")) == ["4 by 4, par 3"]
  for targets in [[css(".yours .title")].list(), ["Menu", "Edit a copy", "Play it"]] {
    for target in targets { tab.click(target) }
    expect status(tab) == "Here's a fresh tray." and figure(tab, "tilts") == "0"
    tab.click("Undo")
    expect figure(tab, "tilts") == "1"
  }

  tab.back()
  expect tab.address() == "/?tray=2"
}
