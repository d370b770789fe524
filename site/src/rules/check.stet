// Finds the fewest tilts that serve any tray, or that none will, with a limit on the work. Hints,
// the editor's verdicts and pars on ice all come from here. The words in its claims are defined in
// ways.stet, and the lemmas that prove them are in check_lemmas.stet.
import ./check_lemmas { ends_in, is_counted_once, is_done_with, one_tilt_further, stays_within }
import ./grid { Direction }
import ./limit { Limit, full_limit, most_positions, sure_tilts }
import ./route { Route, is_true_route }
import ./tray { Tray }
import ./turn { is_solution, replay }
import ./ways {
  cannot_be_served, has_sealed_way, is_same_position, is_sealed_solution, is_tangle, is_too_tangled,
  lies_within, takes_at_least,
}

// `needs_eruption` is false if any way that short has none, even if this one has.
pub type Finding = way(tilts: List<Direction>, needs_eruption: Bool) | no_way | too_tangled

pub fn check(start: Tray, limit: Limit = full_limit) -> Finding {
  claim match result {
    :way(tilts, _) => is_solution(start, tilts) and takes_at_least(start, tilts.size)
    :no_way => cannot_be_served(start)
    :too_tangled => takes_at_least(start, limit.tilts + 1) and is_too_tangled(start, limit)
  }

  claim if result is :way(tilts, needs_eruption) {
    needs_eruption != has_sealed_way(start, tilts.size)
  }

  claim if result is :way(_, _) { not is_too_tangled(start, limit) }

  var frontier = Frontier(start)
  loop {
    invariant frontier.start == start
    invariant every depth in 0..frontier.depth {
      every positions: List<Tray> { not is_tangle(start, limit, depth, positions) }
    }

    if frontier.routes.first_where(route => route.tray.is_served()) is some(first) {
      return :way(first.tilts, not frontier.serves_sealed())
    }

    if frontier.routes.is_empty() {
      prove every tilts: List<Direction> { not is_solution(start, tilts) } by {
        stays_within(frontier.seen, start, tilts)
      }

      return :no_way
    }

    if frontier.depth >= limit.tilts and frontier.seen.size > limit.positions {
      // Each tray that has been seen is a really different position.
      prove every a in frontier.seen {
        every b in frontier.seen { a == b or not is_same_position(a, b) }
      } by {
        is_counted_once(start, frontier.depth, a, b)
      }

      prove is_tangle(start, limit, frontier.depth, frontier.seen.keys())
      return :too_tangled
    }

    // There are no more positions at this depth than have been seen, so it's within the limit.
    prove every positions: List<Tray> {
      not is_tangle(start, limit, frontier.depth, positions)
    } by {
      if is_tangle(start, limit, frontier.depth, positions) {
        pigeonhole(positions, tray => tray, frontier.seen.keys())
      }
    }

    frontier.advance()
  }
}

fn is_all_sealed(tray: Tray) -> Bool { tray.bottles.all(bottle => bottle.is_sealed) }

// `seen` has each position within `depth` tilts, and `routes` leads to those that take all of them.
// It compares whole trays, so unlike a Survey it can be proved to miss none.
type Frontier { start: ProofOnly<Tray>, depth: Int, seen: Set<Tray>, routes: List<Route> }
  claim @depth >= 0 and @seen.has(@start) and takes_at_least(@start, @depth)
  claim every route in @routes { is_true_route(@start, route) and route.tilts.size == @depth }
  claim every tray in @seen { is_among(@routes, tray) or is_done_with(@seen, tray) }
  claim every tilts: List<Direction> { tilts.size > @depth or ends_in(@seen, @start, tilts) }
  claim every tray in @seen { lies_within(@start, @depth, tray) }

spec fn is_among(routes: [Route], tray: Tray) -> Bool {
  any route in routes { route.tray == tray }
}

fn Frontier.new(start: Tray) -> Frontier {
  routes: List<Route> = [Route { tray: start, tilts: [] }]
  Frontier { start: proof_only(start), depth: 0, seen: Set.of([start]), routes }
}

fn Frontier.serves_sealed(self) -> Bool {
  claim result == has_sealed_way(@start, @depth)

  found = @routes.find_where(route => route.tray.is_served() and is_all_sealed(route.tray))
  prove if found is some(at) { is_sealed_solution(@start, @routes[at].tilts) }
  found is not none
}

fn Frontier.advance(edit self) {
  proved require every route in @routes { not route.tray.is_served() }

  // No caller can take a search further than README.md allows, since that could swamp the browser.
  proved require @depth < sure_tilts or @seen.size <= most_positions
  claim @start == old @start and @depth == old @depth + 1

  var further = List<Route>()
  for done, route in @routes {
    invariant every k in 0..done { is_done_with(@seen, @routes[k].tray) }
    invariant every tray in old @seen { @seen.has(tray) }
    invariant every tray in @seen { (old @seen).has(tray) or is_among(further, tray) }
    invariant every tray in @seen { (old @seen).has(tray) or not tray.is_spoiled() }
    invariant every next in further {
      is_true_route(@start, next) and next.tilts.size == @depth + 1
    }

    further.append(new_routes(@start, route, edit @seen))
  }

  prove every tray in old @seen { is_done_with(@seen, tray) }
  prove every tilts: List<Direction> {
    tilts.size > @depth + 1 or ends_in(@seen, @start, tilts)
  } by {
    one_tilt_further(old @seen, @seen, @start, tilts, @depth)
  }

  @routes = further
  @depth += 1
}

// The routes that go one tilt further, and lead somewhere that hadn't been seen.
fn new_routes(start: ProofOnly<Tray>, route: Route, edit seen: Set<Tray>) -> List<Route> {
  proved require is_true_route(start, route)
  claim every direction: Direction { ends_in(seen, route.tray, [direction]) }
  claim every tray in old seen { seen.has(tray) }
  claim every tray in seen { (old seen).has(tray) or is_among(result, tray) }
  claim every tray in seen { (old seen).has(tray) or not tray.is_spoiled() }
  claim every next in result {
    is_true_route(start, next) and next.tilts.size == route.tilts.size + 1
  }

  var routes = List<Route>()
  for done, direction in Direction.all {
    invariant every k in 0..done { ends_in(seen, route.tray, [Direction.all[k]]) }

    tray = replay(route.tray, [direction])
    if tray.is_spoiled() or not seen.add(tray) { continue }
    routes.push(Route { tray, tilts: route.tilts + [direction] })
  }

  routes
}
