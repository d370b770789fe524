import ./grid { Cell, Direction }

// A bottle with this much fizz blows its cap.
pub const full = 5

pub type Fizz = Int where 0 <= it <= full

pub data Bottle {
  cell: Cell,
  cap: Direction,  // The way that its neck points. Bottles never turn.
  fizz: Fizz = 0,
  is_sealed: Bool = true,
  coaster: Cell? = none,  // A bottle that has a coaster was ordered, and the rest are spares.
}

pub fn Bottle.is_ordered(self) -> Bool { @coaster is not none }

pub fn Bottle.is_parked(self) -> Bool { @is_sealed and @coaster == some(@cell) }

pub fn Bottle.is_full(self) -> Bool { @is_sealed and @fizz == full }

// Each knock adds one level of fizz, until the bottle is full. An empty one has nothing to gain.
pub fn Bottle.knocked(self, times: Size = 1) -> Bottle {
  if not @is_sealed { return self }
  Bottle { ..self, fizz: min(@fizz + times, full) }
}
