// Edit a copy, and when it asks first.
import test_tabs { BrowserTab, css }
import ../player { open_game }
import ./maker { at, edit_a_copy, kept, make_a_tray, shown, square, undo, verdict }

with test_tabs

const sticky_business = "5x4-B2d1D2-A2u4-gC1-gB3"

fn is_asking(tab: BrowserTab) -> Bool { tab.is_visible("Replace your draft?") }

test "Edit a copy asks before it replaces a draft, and Keep it or Escape changes nothing" {
  set_time_limit(120s)
  tab = open_game("/?tray=2")
  make_a_tray(tab)
  at(tab, "C3", ["Add bottle", "Close"])
  edit_a_copy(tab)
  expect is_asking(tab) and kept(tab) == "5x5-C3u0"
  if each(true, false) { tab.click("Keep it") } else { tab.press("escape") }
  expect not is_asking(tab) and tab.is_focused("Edit a copy") and not tab.is_visible(css(".editor"))
  tab.reload()
  make_a_tray(tab)
  expect shown(tab) == "A tray of 5 columns and 5 rows. Bottle 1 at C3, cap up."
  tab.click("Close")
  edit_a_copy(tab)
  tab.click("Replace")
  expect kept(tab) == sticky_business and verdict(tab) == "Par 2." and tab.is_focused(square("A1"))
  tab.click(undo)
  expect kept(tab) == "5x5-C3u0"
}

test "it doesn't ask about a bare draft, the same tray or one that's in Your trays" {
  set_time_limit(120s)
  tab = open_game("/?tray=2")
  edit_a_copy(tab)
  expect not is_asking(tab) and kept(tab) == sticky_business
  tab.click("Close")
  edit_a_copy(tab)
  expect not is_asking(tab)
  tab.click("Play it")
  tab.visit("/?tray=6")
  edit_a_copy(tab)
  expect not is_asking(tab) and tab.is_visible(css(".editor")) and kept(tab) != sticky_business
  tab.visit("/?tray=1")
  edit_a_copy(tab)
  expect is_asking(tab)
}

test "it asks just when the draft would be lost, whichever tab made it or listed it" {
  set_time_limit(240s)
  tab = open_game("/?tray=2")
  near_copy = "5x4-B2d1D2-A2u3-gC1-gB3"
  for (draft, listed, is_at_risk) in [
    ("5x5", near_copy, false),
    ("5x4", near_copy, true),
    ("5x5-sA1", near_copy, true),
    ("5x4-gB3-B2d1D2-gC1-A2u4", near_copy, false),
    (near_copy, sticky_business, true),
    (near_copy, near_copy, false),
    (near_copy, "", true),
  ] {
    // A tab that was frozen hasn't heard what the others saved.
    for is_heard in [true, false] {
      tab.store(:local, "do-not-shake.yours", `{"pars":{"` + near_copy + `":4}}`)
      tab.store(:local, "do-not-shake.draft", "\"5x5\"")
      tab.store(:local, "do-not-shake.yours", `{"pars":{"` + listed + `":4}}`, is_heard: is_heard)
      tab.store(:local, "do-not-shake.draft", "\"{draft}\"", is_heard: is_heard)
      edit_a_copy(tab)
      expect is_asking(tab) == is_at_risk
      if is_at_risk { tab.click("Keep it") }
      expect kept(tab) == if is_at_risk { draft } else { sticky_business }
      tab.click("Close")
    }
  }
}

test "it asks about a draft that the browser had no room for, and Keep it keeps that" {
  tab = open_game("/?tray=2")
  make_a_tray(tab)
  if each(true, false) { at(tab, "A1", ["Add glass", "Remove glass"]) }
  tab.set_storage_full(true)
  at(tab, "C3", ["Add bottle", "Close"])
  edit_a_copy(tab)
  tab.click("Keep it")
  tab.click("Make a tray")
  expect shown(tab) == "A tray of 5 columns and 5 rows. Bottle 1 at C3, cap up."
}

test "no key gets past the question, and Back counts as Keep it" {
  tab = open_game("/?tray=1")
  player.choose(tab, "Sticky Business")
  tab.store(:local, "do-not-shake.draft", `"5x5-sA1"`)
  edit_a_copy(tab)
  for key in ["right", "?"] { tab.press(key) }
  expect is_asking(tab) and player.figure(tab, "tilts") == "0"
  tab.back()
  expect not is_asking(tab) and kept(tab) == "5x5-sA1"
}
