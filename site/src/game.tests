import ./menu
import ./rules/helpers { tray_of }

fn puzzle_of(rows: Str, solution: [Direction]) -> Puzzle? { Puzzle.of(tray_of(rows), solution) }

test "each tray on the menu is served by its solution, with every tilt counted" {
  for order in menu.orders {
    game = follow_solution(order.puzzle)
    expect game.outcome() == :served and game.tilts == order.puzzle.solution
  }
}

test "a solution with an idle tilt, or one that serves early, still serves a game" {
  solution: List<Direction> = each([:left, :up, :right], [:right, :left, :right])
  game = follow_solution(puzzle_of("1>0 . (1)", solution) else panic("refused"))
  expect game.outcome() == :served and game.tilts == [:right]
}

test "there's no puzzle if its solution falls short, goes too far or opens the order" {
  expect puzzle_of("1>0 . (1)", each([], [:left], [:right, :left])) is none

  // This bottle does end on its coaster, but empty.
  expect puzzle_of("1<4 . (1)", [:right]) is none
  expect puzzle_of("1<3 . (1)", [:right]) is not none
}
