import ./grid { Direction }
import ./tray { Tray }
import ./turn { solves }

// A tray that's fit to be played. It can't be made without a solution.
pub type Puzzle { pub readonly start: Tray, pub readonly solution: List<Direction> }
  claim solves(@start, @solution)

// Returns none unless the solution works when it's played out.
pub fn Puzzle.of(start: Tray, solution: [Direction]) -> Puzzle? {
  claim (result is not none) == solves(start, solution)
  claim if result is some(puzzle) { puzzle.start == start and puzzle.solution == solution }

  if not solves(start, solution) { return none }
  Puzzle { start, solution }
}

pub fn Puzzle.par(self) -> Int { @solution.size }

pub fn Puzzle.stars(self, tilts: Int) -> Int { stars_for(@par(), tilts) }

// Three stars are for par, two for up to two tilts over it, and one for getting there at all.
pub fn stars_for(par: Int, tilts: Int) -> Int {
  if tilts <= par { 3 } else if tilts <= par + 2 { 2 } else { 1 }
}
