// Finds the fewest tilts that serve any tray, or that none will, with a limit on the work.
import ./grid { Cell, Direction }
import ./route { Route, is_true_route }
import ./tray { Tray }
import ./turn { is_solution, replay, tray_after_tilts }

// A check always goes as far as `tilts`. Past that, it gives up once it has met more than so many
// positions.
pub data Limit { tilts: Int, positions: Int } where 0 <= tilts <= 8 and positions <= 20_000

// README.md gives this. Lowering it would break links that people have already sent.
pub const full_limit = Limit { tilts: 8, positions: 20_000 }

// Most trays are settled within this limit, at once. Giving up at it isn't a verdict.
pub const glance = Limit { tilts: 0, positions: 500 }

// `needs_eruption` is false if any way that short has none, even if this one has.
pub type Finding = way(tilts: List<Direction>, needs_eruption: Bool) | no_way | too_tangled

pub fn check(start: Tray, limit: Limit = full_limit) -> Finding {
  claim match result {
    :way(tilts, _) => is_solution(start, tilts) and takes_at_least(start, tilts.size)
    :no_way => cannot_be_served(start)
    :too_tangled => takes_at_least(start, limit.tilts + 1) and is_too_tangled(start, limit)
  }

  claim if result is :way(tilts, needs_eruption) {
    needs_eruption != has_sealed_way(start, tilts.size)
  }

  claim if result is :way(_, _) { not is_too_tangled(start, limit) }

  var frontier = Frontier(start)
  loop {
    invariant frontier.start == start
    invariant every depth in 0..frontier.depth {
      every positions: List<Tray> { not is_tangle(start, limit, depth, positions) }
    }

    if frontier.routes.first_where(route => route.tray.is_served()) is some(first) {
      return :way(first.tilts, not frontier.serves_sealed())
    }

    if frontier.routes.is_empty() {
      prove every tilts: List<Direction> { not is_solution(start, tilts) } by {
        stays_within(frontier.seen, start, tilts)
      }

      return :no_way
    }

    if frontier.depth >= limit.tilts and frontier.seen.size > limit.positions {
      // Each tray that has been seen is a really different position.
      prove every a in frontier.seen {
        every b in frontier.seen { a == b or not is_same_position(a, b) }
      } by {
        is_counted_once(start, frontier.depth, a, b)
      }

      prove is_tangle(start, limit, frontier.depth, frontier.seen.keys())
      return :too_tangled
    }

    // There are no more positions at this depth than have been seen, so it's within the limit.
    prove every positions: List<Tray> {
      not is_tangle(start, limit, frontier.depth, positions)
    } by {
      if is_tangle(start, limit, frontier.depth, positions) {
        pigeonhole(positions, tray => tray, frontier.seen.keys())
      }
    }

    frontier.advance()
  }
}

pub spec fn takes_at_least(start: Tray, count: Int) -> Bool {
  every tilts: List<Direction> { tilts.size >= count or not is_solution(start, tilts) }
}

pub spec fn cannot_be_served(start: Tray) -> Bool {
  every tilts: List<Direction> { not is_solution(start, tilts) }
}

pub spec fn is_too_tangled(start: Tray, limit: Limit) -> Bool {
  any depth: Int, positions: List<Tray> { is_tangle(start, limit, depth, positions) }
}

// `depth` is as far as the limit's tilts, and no way is that short. Yet more really different
// positions lie within it than the limit allows.
pub spec fn is_tangle(start: Tray, limit: Limit, depth: Int, positions: [Tray]) -> Bool {
  depth >= limit.tilts
    and takes_at_least(start, depth + 1)
    and positions.size > limit.positions
    and every tray in positions { lies_within(start, depth, tray) }
    and every i in 0..positions.size {
      every j in 0..i { not is_same_position(positions[i], positions[j]) }
    }
}

// A lost tray is a dead end, and isn't counted.
pub spec fn lies_within(start: Tray, depth: Int, tray: Tray) -> Bool {
  (tray == start or not tray.is_spoiled()) and any tilts: List<Direction> {
    tilts.size <= depth and tray_after_tilts(start, tilts) == some(tray)
  }
}

// Each bottle has the same square, and is either empty in both or sealed with the same fizz. The
// same squares have syrup.
spec fn is_same_position(a: Tray, b: Tray) -> Bool {
  a.bottles.size == b.bottles.size
    and every i, one in a.bottles {
      other = b.bottles[i]
      one.cell == other.cell
        and one.is_sealed == other.is_sealed
        and (not one.is_sealed or one.fizz == other.fizz)
    }
    and every cell: Cell { a.syrup.has(cell) == b.syrup.has(cell) }
}

// Whether some way of just so many tilts leaves every bottle sealed, even the spares.
pub spec fn has_sealed_way(start: Tray, count: Int) -> Bool {
  any tilts: List<Direction> { tilts.size == count and is_sealed_solution(start, tilts) }
}

spec fn is_sealed_solution(start: Tray, tilts: [Direction]) -> Bool {
  tray_after_tilts(start, tilts) is some(end)
    and end.is_served()
    and every bottle in end.bottles { bottle.is_sealed }
}

fn is_all_sealed(tray: Tray) -> Bool { tray.bottles.all(bottle => bottle.is_sealed) }

// `seen` has each position within `depth` tilts, and `routes` leads to those that take all of them.
// It compares whole trays, so unlike a Survey it can be proved to miss none.
type Frontier { start: ProofOnly<Tray>, depth: Int, seen: Set<Tray>, routes: List<Route> }
  claim @depth >= 0 and @seen.has(@start) and takes_at_least(@start, @depth)
  claim every route in @routes { is_true_route(@start, route) and route.tilts.size == @depth }
  claim every tray in @seen { is_among(@routes, tray) or is_done_with(@seen, tray) }
  claim every tilts: List<Direction> { tilts.size > @depth or ends_in(@seen, @start, tilts) }
  claim every tray in @seen { lies_within(@start, @depth, tray) }

spec fn is_among(routes: [Route], tray: Tray) -> Bool {
  any route in routes { route.tray == tray }
}

// It isn't served, and each tilt either spoils it or leads somewhere that has been seen.
spec fn is_done_with(seen: Set<Tray>, tray: Tray) -> Bool {
  not tray.is_served() and every direction: Direction { ends_in(seen, tray, [direction]) }
}

spec fn ends_in(seen: Set<Tray>, start: Tray, tilts: [Direction]) -> Bool {
  if tray_after_tilts(start, tilts) is some(end) { end.is_spoiled() or seen.has(end) }
}

fn Frontier.new(start: Tray) -> Frontier {
  routes: List<Route> = [Route { tray: start, tilts: [] }]
  Frontier { start: proof_only(start), depth: 0, seen: Set.of([start]), routes }
}

fn Frontier.serves_sealed(self) -> Bool {
  claim result == has_sealed_way(@start, @depth)

  found = @routes.find_where(route => route.tray.is_served() and is_all_sealed(route.tray))
  prove if found is some(at) { is_sealed_solution(@start, @routes[at].tilts) }
  found is not none
}

fn Frontier.advance(edit self) {
  proved require every route in @routes { not route.tray.is_served() }

  // No caller can take a search further than README.md allows, since that could swamp the browser.
  proved require @depth < 8 or @seen.size <= 20_000
  claim @start == old @start and @depth == old @depth + 1

  var further = List<Route>()
  for done, route in @routes {
    invariant every k in 0..done { is_done_with(@seen, @routes[k].tray) }
    invariant every tray in old @seen { @seen.has(tray) }
    invariant every tray in @seen { (old @seen).has(tray) or is_among(further, tray) }
    invariant every tray in @seen { (old @seen).has(tray) or not tray.is_spoiled() }
    invariant every next in further {
      is_true_route(@start, next) and next.tilts.size == @depth + 1
    }

    further.append(new_routes(@start, route, edit @seen))
  }

  prove every tray in old @seen { is_done_with(@seen, tray) }
  prove every tilts: List<Direction> {
    tilts.size > @depth + 1 or ends_in(@seen, @start, tilts)
  } by {
    one_tilt_further(old @seen, @seen, @start, tilts, @depth)
  }

  @routes = further
  @depth += 1
}

// The routes that go one tilt further, and lead somewhere that hadn't been seen.
fn new_routes(start: ProofOnly<Tray>, route: Route, edit seen: Set<Tray>) -> List<Route> {
  proved require is_true_route(start, route)
  claim every direction: Direction { ends_in(seen, route.tray, [direction]) }
  claim every tray in old seen { seen.has(tray) }
  claim every tray in seen { (old seen).has(tray) or is_among(result, tray) }
  claim every tray in seen { (old seen).has(tray) or not tray.is_spoiled() }
  claim every next in result {
    is_true_route(start, next) and next.tilts.size == route.tilts.size + 1
  }

  var routes = List<Route>()
  for done, direction in Direction.all {
    invariant every k in 0..done { ends_in(seen, route.tray, [Direction.all[k]]) }

    tray = replay(route.tray, [direction])
    if tray.is_spoiled() or not seen.add(tray) { continue }
    routes.push(Route { tray, tilts: route.tilts + [direction] })
  }

  routes
}

// Tilting changes nothing but the position, so the check never counts one twice.
proof fn is_counted_once(start: Tray, depth: Int, a: Tray, b: Tray) {
  require lies_within(start, depth, a) and lies_within(start, depth, b)
  claim a == b or not is_same_position(a, b)

  if is_same_position(a, b) {
    same_members_sorted(a.syrup, b.syrup, (x, y) => (x.row, x.column) < (y.row, y.column))
  }
}

// Once every position within `depth` tilts is done with, those within one more have all been seen.
proof fn one_tilt_further(
  before: Set<Tray>,
  after: Set<Tray>,
  start: Tray,
  tilts: [Direction],
  depth: Int,
) {
  require every tray in before { after.has(tray) and is_done_with(after, tray) }
  require depth >= 0
    and every shorter: List<Direction> { shorter.size > depth or ends_in(before, start, shorter) }
  claim tilts.size > depth + 1 or ends_in(after, start, tilts)

  if tilts.size == depth + 1 { proof last_tilt(after, start, tilts) }
}

// Once there's nowhere new to go, no series of tilts gets out of what has been seen.
proof fn stays_within(seen: Set<Tray>, start: Tray, tilts: [Direction]) {
  require seen.has(start) and every tray in seen { is_done_with(seen, tray) }
  claim ends_in(seen, start, tilts)

  if tilts.size > 0 {
    stays_within(seen, start, tilts[..tilts.size - 1])
    last_tilt(seen, start, tilts)
  }
}

proof fn last_tilt(seen: Set<Tray>, start: Tray, tilts: [Direction]) {
  require tilts.size > 0
  require if tray_after_tilts(start, tilts[..tilts.size - 1]) is some(tray) {
    tray.is_spoiled() or is_done_with(seen, tray)
  }

  claim ends_in(seen, start, tilts)
}
