import ./rules/check { check }
import ./rules/helpers { fewest_tilts, solve }
import ./rules/survey { Survey }
import ./rules/turn { replay }

test "every tray's solution leaves each ordered bottle sealed on its coaster" {
  for listed in orders {
    end = replay(listed.puzzle.start, listed.puzzle.solution)
    ordered = end.bottles.filter(bottle => bottle.coaster is not none)
    expect 1 <= ordered.size <= 3
    expect ordered.all(bottle => bottle.is_sealed and bottle.coaster == some(bottle.cell))
  }
}

test "par is the fewest tilts that serve each tray" {
  for listed in orders {
    expect solve(listed.puzzle.start)?.size == listed.puzzle.par()
  }
}

test "the check finds the par of each tray, and that all but the first need an eruption" {
  for i, listed in orders {
    :way(tilts, needs_eruption) = check(listed.puzzle.start) else panic("{listed.title} has no par")
    expect tilts.size == listed.puzzle.par() and needs_eruption == (i > 0)
  }
}

test "trying every series of tilts doesn't beat par either" {
  set_time_limit(120s)
  for listed in orders {
    expect fewest_tilts(listed.puzzle.start, listed.puzzle.par()) == listed.puzzle.par()
  }
}

test "after the first, no tray can be served without sacrificing a spare" {
  set_time_limit(120s)
  for listed in orders[1..] {
    var survey = Survey(listed.puzzle.start), reached = 0
    while survey.next() is some(route) {
      reached += 1
      expect not route.tray.is_served() or route.tray.bottles.any(bottle => not bottle.is_sealed)
    }

    // A hint may have to search all of these, so they must be few.
    expect reached < 5000
  }
}

test "no two trays share a title or a score" {
  expect Set.of(orders.map(listed => listed.id)).size == 24
  expect Set.of(orders.map(listed => listed.title)).size == 24
}

test "stars go by how near to par the tilts were" {
  puzzle = orders[0].puzzle
  expect [3, 4, 5, 6, 40].map(tilts => puzzle.stars(tilts)) == [3, 2, 2, 1, 1]
}
