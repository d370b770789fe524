import test_tabs { css }
import ../menu
import ../player { open_game }
import ../specials
import ./maker {
  at, edit_a_copy, kept, make_a_tray, notice, open_copy_of, open_editor, redo, shown,
}

const bare_words = "A tray of 5 columns and 5 rows."

test "every tray in the game can be copied" (number: u16) {
  set_time_limit(120s)
  for order in [menu.orders[number % 24], specials.surprise(1 + Int(number))] {
    expect Layout.of(Plan.of(order.puzzle.start)).tray.bottles == order.puzzle.start.bottles
  }
}

test "things are placed and removed, even from under each other" with test_tabs {
  tab = open_editor()
  expect shown(tab) == bare_words and tab.is_disabled(maker.undo)
  at(tab, "B2", ["Add syrup", "Add bottle", "Coaster for bottle 1"])
  at(tab, "E1", ["Add glass"])
  expect kept(tab) == "5x5-B2u0B2-gE1-sB2"
  expect tab.name_of(maker.square("B2")) == "B2, bottle 1, cap up, fizz 0, coaster 1, syrup"
  at(tab, "B2", ["Remove syrup", "Remove coaster 1"])
  at(tab, "E1", ["Remove glass"])
  expect shown(tab) == "{bare_words} Bottle 1 at B2, cap up."
}

test "an edit that breaks a limit is refused with the reason, and isn't a step" with test_tabs {
  set_time_limit(120s)
  tab = open_copy_of("Last Call")
  (text, picture) = (kept(tab), shown(tab))
  for (name, button, reason) in [
    ("A1", "Add bottle", "A tray holds at most six bottles."),
    ("A1", "Coaster for bottle 4", "At most three bottles can have a coaster."),
    ("D4", "Add glass", "A glass shares its square with nothing."),
    ("B1", "Add syrup", "A glass shares its square with nothing."),
    ("D4", "Coaster for bottle 2", "Two coasters can't share a square."),
    ("A1", "More rows", "A tray has 3 to 6 columns and rows."),
  ] {
    at(tab, name, [button])
    expect notice(tab) == reason and kept(tab) == text and shown(tab) == picture
  }

  tab.click(maker.undo)
  expect shown(tab) == bare_words
}

test "Edit a copy can be undone and redone, even after leaving the editor" with test_tabs {
  tab = open_editor()
  at(tab, "A1", ["Add syrup", "Close"])
  edit_a_copy(tab)
  tab.click("Replace")
  expect kept(tab) == "4x4-C4u0C2-gA1-gD2"
  tab.click("Close")
  make_a_tray(tab)
  for (button, text) in [
    (maker.undo, "5x5-sA1"),
    (maker.undo, "5x5"),
    (redo, "5x5-sA1"),
    (redo, "4x4-C4u0C2-gA1-gD2"),
  ] {
    tab.click(button)
    expect kept(tab) == text
  }

  expect tab.is_disabled(redo)
}

test "two tabs share the draft, and neither can undo the other's work" with test_tabs {
  (first, second) = (open_editor(), open_editor())
  at(first, "E5", ["Add bottle"])
  at(second, "E5", ["Fewer columns", "Add glass"])
  expect shown(first) == "A tray of 4 columns and 5 rows. Glasses at D5."
  expect first.is_disabled(maker.undo) and second.is_enabled(maker.undo)
}

test "a draft that can't be read is bare, and one that can't be saved goes on" with test_tabs {
  tab = open_game()
  tab.store(:local, "do-not-shake.draft", each(`"9x9"`, "[1"))
  tab.reload()
  make_a_tray(tab)
  expect shown(tab) == bare_words
  tab.set_storage_full(true)
  at(tab, "A1", ["Add syrup", "Add bottle", maker.undo])
  expect shown(tab) == "{bare_words} Syrup at A1."
}
