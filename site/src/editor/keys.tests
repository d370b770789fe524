import test_tabs { BrowserTab, css }
import ../player { figure, layout, open_game, status, tilt, title }
import ./maker {
  at, copy_link, kept, make_a_tray, notice, open_draft, shown, square, undo, verdict,
}

with test_tabs

fn keys(tab: BrowserTab, names: Str) {
  for name in names.words() { tab.press(name) }
}

// Tabs on to a button, and presses it.
fn tab_to(tab: BrowserTab, target: Str) {
  for _ in 0..40 {
    if tab.is_focused(target) { return tab.press("enter") }
    tab.press("tab")
  }

  panic("Tab never reached it")
}

test "a tray is made, shared and played by the keyboard alone" {
  set_time_limit(240s)
  tab = open_game()
  keys(tab, "m shift+tab shift+tab enter")
  expect tab.is_focused(square("A1"))
  tab_to(tab, "Fewer columns")
  tab_to(tab, "Fewer rows")
  keys(tab, "right right down down down down b")
  expect verdict(tab) == "Give a bottle a coaster." and tab.is_focused(square("C4"))
  keys(tab, "1")
  expect verdict(tab) == "It's served already."
  tab_to(tab, "Move coaster 1")
  keys(tab, "up up enter")
  expect verdict(tab) == "It can't be served."
  keys(tab, "right g up left left left g shift+tab enter")
  expect verdict(tab) == "Par 3. It needs no eruption."
  expect tab.copied()?.ends_with("/?own=4x4-C4u0C2-gA1-gD2") == true
  keys(tab, "shift+tab enter")
  tilt(tab, "left up right")
  expect title(tab) == "Homemade tray" and status(tab) == "Served in 3 tilts. That can't be beaten."
}

test "each key does its edit, or says why it can't" {
  set_time_limit(120s)
  tab = open_draft("3x3")
  for (names, text, news) in [
    ("t", "3x3", "There's no bottle at A1."),
    ("m", "3x3", "There's nothing at A1."),
    ("s b 2", "3x3-A1u0-sA1", "There's no bottle 2."),
    ("t f f z", "3x3-A1r1-sA1", "Undone."),
    ("t t t f f f f z y", "3x3-A1u0-sA1", "Redone."),
    ("m right escape left m", "3x3-A1u0-sA1", "Choose a square for bottle 1."),
    ("down m g", "3x3-A2u0-sA1", "A glass shares its square with nothing."),
    ("delete up backspace delete", "3x3", "There's nothing at A1."),
  ] {
    keys(tab, names)
    expect kept(tab) == text and notice(tab) == news
  }
}

test "shrinking keeps the focus on its button, even as the chosen square falls off" {
  tab = open_draft("5x5")
  keys(tab, "down down down down")
  tab_to(tab, "Fewer rows")
  keys(tab, "enter b")
  expect kept(tab) == "5x3-A3u0"
}

test "no key reaches the game, even when nothing in the editor has the focus" {
  set_time_limit(120s)
  tab = open_game()
  tilt(tab, "left up")
  (before, said) = (layout(tab), status(tab))
  make_a_tray(tab)

  // Undo is disabled as it's pressed, which takes the focus from it.
  at(tab, "A1", ["Add glass", undo])
  keys(tab, "r h z y ? m right")
  expect kept(tab) == "5x5-gA1" and tab.is_visible(css(".editor"))
  keys(tab, "escape escape")
  expect not tab.is_visible(css(".editor"))
  expect layout(tab) == before and status(tab) == said and figure(tab, "tilts") == "2"
}
