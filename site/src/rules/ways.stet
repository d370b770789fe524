// What claims can say about the ways to serve a tray. None of this is built. It's what the check is
// measured against, so it must never call the check.
import ./grid { Cell, Direction }
import ./limit { Limit }
import ./tray { Tray }
import ./turn { is_solution, tray_after_tilts }

pub spec fn takes_at_least(start: Tray, count: Int) -> Bool {
  every tilts: List<Direction> { tilts.size >= count or not is_solution(start, tilts) }
}

pub spec fn cannot_be_served(start: Tray) -> Bool {
  every tilts: List<Direction> { not is_solution(start, tilts) }
}

pub spec fn is_too_tangled(start: Tray, limit: Limit) -> Bool {
  any depth: Int, positions: List<Tray> { is_tangle(start, limit, depth, positions) }
}

// `depth` is as far as the limit's tilts, and no way is that short. Yet more really different
// positions lie within it than the limit allows.
pub spec fn is_tangle(start: Tray, limit: Limit, depth: Int, positions: [Tray]) -> Bool {
  depth >= limit.tilts
    and takes_at_least(start, depth + 1)
    and positions.size > limit.positions
    and every tray in positions { lies_within(start, depth, tray) }
    and every i in 0..positions.size {
      every j in 0..i { not is_same_position(positions[i], positions[j]) }
    }
}

// A lost tray is a dead end, and isn't counted.
pub spec fn lies_within(start: Tray, depth: Int, tray: Tray) -> Bool {
  (tray == start or not tray.is_spoiled()) and any tilts: List<Direction> {
    tilts.size <= depth and tray_after_tilts(start, tilts) == some(tray)
  }
}

// Each bottle has the same square, and is either empty in both or sealed with the same fizz. The
// same squares have syrup.
pub spec fn is_same_position(a: Tray, b: Tray) -> Bool {
  a.bottles.size == b.bottles.size
    and every i, one in a.bottles {
      other = b.bottles[i]
      one.cell == other.cell
        and one.is_sealed == other.is_sealed
        and (not one.is_sealed or one.fizz == other.fizz)
    }
    and every cell: Cell { a.syrup.has(cell) == b.syrup.has(cell) }
}

// Whether some way of just so many tilts leaves every bottle sealed, even the spares.
pub spec fn has_sealed_way(start: Tray, count: Int) -> Bool {
  any tilts: List<Direction> { tilts.size == count and is_sealed_solution(start, tilts) }
}

pub spec fn is_sealed_solution(start: Tray, tilts: [Direction]) -> Bool {
  tray_after_tilts(start, tilts) is some(end)
    and end.is_served()
    and every bottle in end.bottles { bottle.is_sealed }
}
