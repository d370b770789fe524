import ./menu

const first_order = menu.orders[0].puzzle

test "every game comes back from its text as it was left, unless it was served" (
  tray: u8,
  tilts: List<Direction>,
) {
  puzzle = menu.orders[tray % 24].puzzle
  var game = Game(puzzle)
  for direction in tilts {
    _ = game.tilt(direction)
    expect game_from(puzzle, text_of(game))
      == if game.tray.is_served() { Game(puzzle) } else { game }
  }
}

test "tilts are kept by name, and a served tray keeps none" {
  var game = game_from(first_order, "left up")
  expect game.tilts == [:left, :up] and text_of(game) == "left up"
  _ = game.tilt(:right)
  expect game.outcome() == :served and text_of(game) == ""
}

test "text that can't be read, or played to its end, gives a fresh tray" {
  unreadable = ["", "left sideways", "LEFT", "[1, 2", "left\u{0}"]
  idle = ["down", "left left up"]
  finished = ["left up right", "left up right left", "left right left right left right"]
  for text in unreadable[..] + idle + finished {
    expect game_from(first_order, text) == Game(first_order)
  }
}
