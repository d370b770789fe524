import ./helpers { fewest_tilts, solve }

test "an invented puzzle has a true par, and can't be served without an eruption" (seed: Int) {
  set_time_limit(120s)
  puzzle = invent(seed)
  expect 4 <= puzzle.par() <= 6 and solve(puzzle.start)?.size == puzzle.par()
  expect fewest_tilts(puzzle.start, 6) == puzzle.par()
  for bottle in puzzle.start.bottles {
    expect not puzzle.start.bottles.any(other => other.coaster == some(bottle.cell))
  }

  var survey = Survey(puzzle.start)
  while survey.next() is some(route) {
    if route.tray.is_served() {
      expect route.tray.bottles.any(bottle => not bottle.is_sealed)
    }
  }
}

test "a seed always gives the same puzzle, and the next seed another" {
  expect invent(7) == invent(7) and invent(7) != invent(8)
}
