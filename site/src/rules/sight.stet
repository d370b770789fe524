// A way that the check can see stays in its sight as it's followed. None of this is built.
import ./grid { Direction }
import ./limit { full_limit }
import ./tray { Tray }
import ./turn { is_solution, solution_spoils_nothing, tray_after_tilts }
import ./ways { is_tangle, is_too_tangled, takes_at_least }

// The fewest tilts that serve it are `count`, and the check doesn't give up before it finds them.
pub spec fn is_in_sight(tray: Tray, count: Int) -> Bool {
  takes_at_least(tray, count)
    and not is_too_tangled(tray, full_limit)
    and any tilts: List<Direction> { tilts.size == count and is_solution(tray, tilts) }
}

// All that lies within some tilts of the next tray lies within one more of this one.
pub proof fn stays_in_sight(start: Tray, way: [Direction]) {
  require way.size > 0 and is_solution(start, way) and is_in_sight(start, way.size)
  claim tray_after_tilts(start, way[..1]) is some(next) and is_in_sight(next, way.size - 1)

  solution_spoils_nothing(start, way, 1)
  if tray_after_tilts(start, way[..1]) is some(next) {
    prove every rest: List<Direction> {
      tray_after_tilts(start, [way[0]] + rest) == tray_after_tilts(next, rest)
    } by {
      goes_on(start, way[0], next, rest)
    }

    prove [way[0]] + way[1..] == way
    prove is_solution(next, way[1..])
    prove takes_at_least(next, way.size - 1)
    prove every depth: Int, positions: List<Tray> {
      if is_tangle(next, full_limit, depth, positions) {
        is_tangle(start, full_limit, depth + 1, positions)
      }
    }
  }
}

proof fn goes_on(start: Tray, first: Direction, next: Tray, rest: [Direction]) {
  require tray_after_tilts(start, [first]) == some(next)
  claim tray_after_tilts(start, [first] + rest) == tray_after_tilts(next, rest)

  if rest.size > 0 { goes_on(start, first, next, rest[..rest.size - 1]) }
}
