// A breadth-first search of all that tilting can do to a tray.
import ./grid { Direction }
import ./tray { Tray }
import ./turn { replay, tray_after_tilts }

// A tray, and the shortest series of tilts that leads to it.
pub data Route { tray: Tray, tilts: List<Direction> }

// Hands out each tray that can be reached without spoiling the order, nearest first.
pub type Search { start: ProofOnly<Tray>, queue: Deque<Route>, seen: Set<Text> }
  claim every route in @queue { is_true_route(@start, route) }

pub spec fn is_true_route(start: Tray, route: Route) -> Bool {
  tray_after_tilts(start, route.tilts) == some(route.tray)
}

pub fn Search.new(start: Tray) -> Search {
  var queue = Deque<Route>()
  if not start.is_spoiled() { queue.push_back(Route { tray: start, tilts: [] }) }
  Search { start: proof_only(start), queue, seen: Set.of([fingerprint(start)]) }
}

pub fn Search.next(edit self) -> Route? {
  claim @start == old @start
  claim if result is some(route) { is_true_route(@start, route) }

  route = try @queue.pop_front()
  for direction in Direction.all {
    tray = replay(route.tray, [direction])
    if tray.is_spoiled() or not @seen.add(fingerprint(tray)) { continue }
    @queue.push_back(Route { tray, tilts: route.tilts + [direction] })
  }

  route
}

// All that can differ between two trays in one search.
fn fingerprint(tray: Tray) -> Text {
  var text = ""
  for bottle in tray.bottles {
    text.add(
      "{bottle.cell.column}{bottle.cell.row}{if bottle.is_sealed { bottle.fizz } else { 9 }}"
    )
  }

  for square in tray.syrup.map(cell => cell.row * 10 + cell.column) { text.add(" {square}") }

  text
}
