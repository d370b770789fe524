// Walks through all that tilting can do to a tray, with no goal and no limit. The inventor uses it
// to see where coasters could go. Pars and hints come from check.stet, and the tests hold that to
// this second opinion, so the two must stay apart.
import ./grid { Direction }
import ./route { Route, is_true_route }
import ./tray { Tray }
import ./turn { replay }

// Hands out each tray that can be reached without spoiling the order, nearest first.
pub type Survey { start: ProofOnly<Tray>, queue: Deque<Route>, seen: Set<Text> }
  claim every route in @queue { is_true_route(@start, route) }

pub fn Survey.new(start: Tray) -> Survey {
  var queue = Deque<Route>()
  if not start.is_spoiled() { queue.push_back(Route { tray: start, tilts: [] }) }
  Survey { start: proof_only(start), queue, seen: Set.of([fingerprint(start)]) }
}

pub fn Survey.next(edit self) -> Route? {
  claim @start == old @start
  claim if result is some(route) { is_true_route(@start, route) }

  route = try @queue.pop_front()
  for direction in Direction.all {
    tray = replay(route.tray, [direction])
    if tray.is_spoiled() or not @seen.add(fingerprint(tray)) { continue }
    @queue.push_back(Route { tray, tilts: route.tilts + [direction] })
  }

  route
}

// All that can differ between two trays in one survey. The check compares whole trays, and this
// judges sameness another way so that a slip in either shows up as a disagreement.
fn fingerprint(tray: Tray) -> Text {
  var text = ""
  for bottle in tray.bottles {
    text.add(
      "{bottle.cell.column}{bottle.cell.row}{if bottle.is_sealed { bottle.fizz } else { 9 }}"
    )
  }

  for square in tray.syrup.map(cell => cell.row * 10 + cell.column) { text.add(" {square}") }

  text
}
