// Why the check misses no position, and counts none twice. None of this is built.
import ./grid { Direction }
import ./tray { Tray }
import ./turn { tray_after_tilts }
import ./ways { is_same_position, lies_within }

// It isn't served, and each tilt either spoils it or leads somewhere that has been seen.
pub spec fn is_done_with(seen: Set<Tray>, tray: Tray) -> Bool {
  not tray.is_served() and every direction: Direction { ends_in(seen, tray, [direction]) }
}

pub spec fn ends_in(seen: Set<Tray>, start: Tray, tilts: [Direction]) -> Bool {
  if tray_after_tilts(start, tilts) is some(end) { end.is_spoiled() or seen.has(end) }
}

// Tilting changes nothing but the position, so the check never counts one twice.
pub proof fn is_counted_once(start: Tray, depth: Int, a: Tray, b: Tray) {
  require lies_within(start, depth, a) and lies_within(start, depth, b)
  claim a == b or not is_same_position(a, b)

  if is_same_position(a, b) {
    same_members_sorted(a.syrup, b.syrup, (x, y) => (x.row, x.column) < (y.row, y.column))
  }
}

// Once every position within `depth` tilts is done with, those within one more have all been seen.
pub proof fn one_tilt_further(
  before: Set<Tray>,
  after: Set<Tray>,
  start: Tray,
  tilts: [Direction],
  depth: Int,
) {
  require every tray in before { after.has(tray) and is_done_with(after, tray) }
  require depth >= 0
    and every shorter: List<Direction> { shorter.size > depth or ends_in(before, start, shorter) }
  claim tilts.size > depth + 1 or ends_in(after, start, tilts)

  if tilts.size == depth + 1 { proof last_tilt(after, start, tilts) }
}

// Once there's nowhere new to go, no series of tilts gets out of what has been seen.
pub proof fn stays_within(seen: Set<Tray>, start: Tray, tilts: [Direction]) {
  require seen.has(start) and every tray in seen { is_done_with(seen, tray) }
  claim ends_in(seen, start, tilts)

  if tilts.size > 0 {
    stays_within(seen, start, tilts[..tilts.size - 1])
    last_tilt(seen, start, tilts)
  }
}

proof fn last_tilt(seen: Set<Tray>, start: Tray, tilts: [Direction]) {
  require tilts.size > 0
  require if tray_after_tilts(start, tilts[..tilts.size - 1]) is some(tray) {
    tray.is_spoiled() or is_done_with(seen, tray)
  }

  claim ends_in(seen, start, tilts)
}
