// A tray and what lies on it. Only this file can change one, so the claims below hold for every
// tray in the game.
import ./bottle { Bottle }
import ./grid { Cell }

pub type Side = Int where 1 <= it <= 9

// The part of a tray that never changes.
pub data Floor { columns: Side, rows: Side, glasses: List<Cell> = [] }

pub fn Floor.has(self, cell: Cell) -> Bool { 0 <= cell.column < @columns and 0 <= cell.row < @rows }

pub fn Floor.is_open(self, cell: Cell) -> Bool { @has(cell) and not @glasses.has(cell) }

// A bottle keeps its place in `bottles` for good. The number on its label is that place plus one.
pub type Tray {
  pub readonly floor: Floor,
  pub readonly bottles: List<Bottle>,
  pub readonly syrup: List<Cell>,
}
  // No bottle is ever off the tray, in a glass, or on top of another.
  claim every bottle in @bottles { @floor.is_open(bottle.cell) }
  claim are_apart(@bottles)

fn are_apart(bottles: [Bottle]) -> Bool {
  every i, a in bottles {
    every j, b in bottles { i == j or a.cell != b.cell }
  }
}

// Returns none if a bottle has no room where it's been put.
pub fn Tray.of(floor: Floor, bottles: [Bottle], syrup: [Cell] = []) -> Tray? {
  if not bottles.all(bottle => floor.is_open(bottle.cell)) or not are_apart(bottles) { return none }
  Tray { floor, bottles, syrup }
}

pub fn Tray.is_served(self) -> Bool {
  // An order is never accepted with a bottle open or in the wrong place.
  claim result == every bottle in @bottles {
    if bottle.coaster is some(coaster) { bottle.is_sealed and bottle.cell == coaster }
  }

  @bottles.all(bottle => bottle.is_parked() or not bottle.is_ordered())
}

pub fn Tray.is_spoiled(self) -> Bool {
  @bottles.any(bottle => bottle.is_ordered() and not bottle.is_sealed)
}
