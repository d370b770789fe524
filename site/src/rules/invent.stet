// Makes up new puzzles. It scatters bottles at random, sees where tilting can take them, and only
// then lays the coasters, so a solution is known before there's a puzzle.
import random { Rng }
import ./bottle { Bottle }
import ./grid { Cell, Direction }
import ./puzzle { Puzzle }
import ./route { Route }
import ./survey { Survey }
import ./tray { Floor, Tray }

const side = 5
const ordered_count = 2
const spare_count = 2
const least_par = 4
const most_par = 6

// A layout that can end up in more ways than this is dropped, which keeps its hints quick too.
const most_routes = 1200

// The same seed always gives the same puzzle. It takes only a few layouts to find a good one.
pub fn invent(seed: Int) -> Puzzle {
  var dice = random.new(seed)
  loop {
    layout = scatter(edit dice)
    route = best_route(layout) else continue
    var bottles = layout.bottles
    for i, cell in ordered_cells(route.tray) { bottles[i].coaster = cell }
    start = Tray.of(layout.floor, bottles) else panic("coasters take no room")
    return Puzzle.of(start, route.tilts) else panic("the route leads to the coasters")
  }
}

// For now, each ordered bottle lies on its own coaster.
fn scatter(edit dice: Rng) -> Tray {
  var cells = List.filled_by(side * side, i => Cell { column: i % side, row: i / side })
  dice.shuffle(edit cells)
  count = ordered_count + spare_count
  var bottles = List<Bottle>()
  for i, cell in cells[..count] {
    cap = Direction.all[dice.below(4)]
    bottles.push(
      if i < ordered_count {
        Bottle { cell, cap, fizz: dice.below(2), coaster: cell }
      } else {
        Bottle { cell, cap, fizz: 2 + dice.below(3) }
      }
    )
  }

  floor = Floor { columns: side, rows: side, glasses: cells[count..count + 3 + dice.below(3)] }
  Tray.of(floor, bottles) else panic("each thing has its own square")
}

// The most eventful route to somewhere that the order can't reach without an eruption.
fn best_route(layout: Tray) -> Route? {
  var survey = Survey(layout), shortest = Map<List<Cell>, Route>(), too_easy = Set<List<Cell>>()
  for _ in 0..most_routes {
    route = survey.next()
      else return shortest.values()
        .filter(it => not too_easy.has(ordered_cells(it.tray)) and is_suitable(layout, it))
        .max_by(it => (spent_count(it.tray), it.tilts.size))

    cells = ordered_cells(route.tray)
    if spent_count(route.tray) == 0 { too_easy.add(cells) }
    if not shortest.has(cells) { shortest[cells] = route }
  }

  none
}

// No coaster may start out hidden under a bottle.
fn is_suitable(layout: Tray, route: Route) -> Bool {
  cells = ordered_cells(route.tray)
  least_par <= route.tilts.size <= most_par and not layout.bottles.any(it => cells.has(it.cell))
}

fn ordered_cells(tray: Tray) -> List<Cell> { tray.bottles[..ordered_count].map(it => it.cell) }

fn spent_count(tray: Tray) -> Int { tray.bottles.count(bottle => not bottle.is_sealed) }
