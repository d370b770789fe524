import test_tabs { BrowserTab, becomes_true, css, wait }
import ../link { Copier }
import ../player { Refusing, figure, tilt, title }
import ./maker { at, copy_link, notice, open_copy_of, open_draft, undo, verdict }

with test_tabs

fn can_share(tab: BrowserTab) -> Bool {
  expect tab.is_enabled("Play it") == tab.is_enabled(copy_link)
  tab.is_enabled("Play it")
}

test "a tray is made, shared and played, and its stars don't count toward the 72" {
  set_time_limit(120s)
  tab = maker.open_editor()
  for (name, buttons, words) in [
    ("C4", ["Fewer columns", "Fewer rows", "Add bottle"].list(), "Give a bottle a coaster."),
    ("C4", ["Coaster for bottle 1"], "It's served already."),
    ("C2", ["Coaster for bottle 1"], "It can't be served."),
  ] {
    at(tab, name, buttons)
    expect verdict(tab) == words and not can_share(tab)
  }

  at(tab, "D2", ["Add glass"])
  at(tab, "A1", ["Add glass", copy_link])
  expect verdict(tab) == "Par 3. It needs no eruption." and notice(tab) == "Link copied."
  expect tab.copied()?.ends_with("/?own=4x4-C4u0C2-gA1-gD2") == true
  tab.click("Play it")
  expect title(tab) == "Homemade tray" and tab.address() == "/?own=4x4-C4u0C2-gA1-gD2"
  tilt(tab, "left up right")
  tab.click("Menu")
  expect tab.attribute(css(".yours .stars"), "aria-label") == "3 of 3 stars"
  expect tab.count(css(".stars[aria-label^='0']")) == 24 and figure(tab, "total") == "0 of 72 stars"
}

test "Play it lists the tray, but Copy link doesn't, and Back returns to the tray before" {
  tab = open_draft("4x4-C4u0C2-sC2")
  tab.click(copy_link)
  expect tab.stored(:local, "do-not-shake.yours") is none
  tab.click("Play it")
  tab.back()
  tab.click("Menu")
  expect title(tab) == "First Order" and tab.texts(css(".yours .title")) == ["4 by 4, par 1"]
}

test "copies of the longest trays get their pars" {
  set_time_limit(120s)
  (name, words) = each(("Last Call", "Par 8."), ("One for the Road", "Par 9."))
  tab = open_copy_of(name)
  expect verdict(tab) == words and can_share(tab)
}

test "a slow check holds up no edit, and its verdict is never taken for a later draft's" {
  set_time_limit(240s)
  tab = open_draft("6x6-C3u0-E2l4-B5r4-E5d3-gB1-gA2")
  at(tab, "A1", ["Coaster for bottle 1"])
  expect verdict(tab) == "Checking…" and not can_share(tab)
  tab.click(undo)
  expect verdict(tab) == "Give a bottle a coaster."
  wait(2s)
  expect verdict(tab) == "Give a bottle a coaster."
  tab.click(maker.redo)
  expect becomes_true(10s, () => verdict(tab) != "Checking…")
  expect verdict(tab) == "It's too tangled to check." and not can_share(tab)
}

test "a par that took a slow check is gone as soon as the draft changes" {
  set_time_limit(240s)
  tab = open_draft("6x6-F1r0C4-B5l3-B2u3-A6u0A4-B3u4-E4r4-gF2-gE3-gF4-gA5")
  expect becomes_true(10s, () => verdict(tab) == "Par 8.") and can_share(tab)
  at(tab, "F6", ["Add syrup"])
  expect verdict(tab) == "Checking…" and not can_share(tab)
}

test "if the browser won't copy, the editor shows the address" with Copier = Refusing {} {
  tab = open_draft("4x4-C4u0C2-sC2")
  tab.click(copy_link)
  expect notice(tab).starts_with("http") and notice(tab).ends_with("/?own=4x4-C4u0C2-sC2")
}
