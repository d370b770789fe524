import ./menu

const first_order = menu.orders[0].puzzle

test "every game comes back from its text as it was left, unless it was served" (
  tray: u8,
  tilts: List<Direction>,
) {
  puzzle = menu.orders[tray % 24].puzzle
  var game = Game(puzzle)
  for direction in tilts {
    _ = game.tilt(direction)
    expect game_from(puzzle, text_of(game))
      == if game.tray.is_served() { Game(puzzle) } else { game }
  }
}

test "tilts are kept by name, and a served tray keeps none" {
  var game = game_from(first_order, "left up")
  expect game.tilts == [:left, :up] and text_of(game) == "left up"
  _ = game.tilt(:right)
  expect game.outcome() == :served and text_of(game) == ""
}

test "text that can't be read, or played to its end, gives a fresh tray" {
  unreadable = ["", "left sideways", "LEFT", "[1, 2", "left\u{0}"]
  idle = ["down", "left left up"]
  finished = ["left up right", "left up right left", "left right left right left right"]
  for text in unreadable[..] + idle + finished {
    expect game_from(first_order, text) == Game(first_order)
  }
}

test "Undo reaches the start of a tray that came back with over a thousand tilts" {
  set_time_limit(120s)

  // On Sticky Business, the bottles can creep up and down a stripe for ever.
  puzzle = menu.orders[1].puzzle
  var game = game_from(puzzle, "up left up" + " down up".repeat(500))
  var history = history_of(game)
  history.record(:to(game))
  _ = game.tilt(:down)
  for left in reverse 0..1004 {
    var step = UndoStep.to(game)
    expect history.undo(edit step)
    game = step.taken_from(game)
    expect game.tilts.size == left
  }

  expect game == Game(puzzle) and not history.can_undo()
}
