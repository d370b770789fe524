import test_tabs { BrowserTab, css }
import ./maker { at, kept, notice, open_draft, shown, square, undo }

with test_tabs

const stacked = "4x4-B2u0B2-gD1-sB2"

// Points at the middle of a square, from the top left corner of all of them.
fn middle(tab: BrowserTab, name: Str) -> (F64, F64) {
  (all, one) = (tab.bounding_box(css(".squares")), tab.bounding_box(square(name)))
  (one.x - all.x + one.width / 2.0, one.y - all.y + one.height / 2.0)
}

fn point(tab: BrowserTab, name: Str) {
  (x, y) = middle(tab, name)
  tab.point_at(css(".squares"), x, y)
}

test "Move takes any of the things on a square, and a refused move changes nothing" {
  tab = open_draft(stacked)
  at(tab, "B2", ["Move syrup"])
  expect notice(tab) == "Choose a square for syrup."
  at(tab, "A4", [])
  at(tab, "B2", ["Move coaster 1", square("C3")])
  expect kept(tab) == "4x4-B2u0C3-gD1-sA4"
  at(tab, "D1", ["Move glass", square("C3")])
  expect notice(tab) == "A glass shares its square with nothing."
  at(tab, "A1", [])
  expect kept(tab) == "4x4-B2u0C3-gD1-sA4"
}

test "a drag shows the top thing where it would land, and is one edit" {
  tab = open_draft(stacked)
  point(tab, "B2")
  tab.pointer_down()
  for name in ["A1", "D4"] {
    point(tab, name)
    expect shown(tab).contains("Bottle 1 at {name}") and kept(tab) == stacked
  }

  tab.pointer_up()
  expect kept(tab) == "4x4-D4u0B2-gD1-sB2" and tab.is_visible("Add at D4")
  tab.drag(square("D4"), square("D1"))
  expect notice(tab) == "A glass shares its square with nothing."
  tab.click(undo)
  expect kept(tab) == stacked and tab.is_disabled(undo)
}

test "a finger drags too, unless it's interrupted or joined by another" {
  tab = open_draft(stacked)
  tab.resize(360, 700)
  (from, to, other) = (middle(tab, "D1"), middle(tab, "A3"), middle(tab, "B2"))
  ending = each("lifted", "interrupted", "joined")
  tab.finger_down(css(".squares"), from.0, from.1)
  tab.finger_move(css(".squares"), to.0, to.1)
  if ending == "joined" {
    tab.finger_down(css(".squares"), other.0, other.1, finger: 2)
    tab.finger_up(finger: 2)
  }

  if ending == "interrupted" { tab.cancel_touch() } else { tab.finger_up() }
  expect kept(tab) == if ending == "lifted" { "4x4-B2u0B2-gA3-sB2" } else { stacked }
  expect shown(tab).contains(if ending == "lifted" { "Glasses at A3" } else { "Glasses at D1" })
}

test "what's held is let go when the draft changes, or the editor is left" {
  tab = open_draft("4x4")
  at(tab, "A1", ["Add bottle", "Move bottle 1", undo, maker.redo, square("B1")])
  at(tab, "A1", ["Move bottle 1", "Close", "Menu", "Make a tray", square("B1")])
  expect kept(tab) == "4x4-A1u0"
}
