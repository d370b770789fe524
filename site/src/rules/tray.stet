// A tray and what lies on it. Only this file can change one, so the claims below hold for every
// tray in the game.
import ./bottle { Bottle }
import ./grid { Cell, Direction, are_distinct, has_twice, in_reading_order, is_in_reading_order }
import ./referee { is_free_run, is_lawful_push, is_within }
import ./slide { Force, Slide, Stop }

pub type Side = Int where 1 <= it <= 9

// The part of a tray that never changes.
pub data Floor { columns: Side, rows: Side, glasses: List<Cell> = [] }

pub fn Floor.has(self, cell: Cell) -> Bool { 0 <= cell.column < @columns and 0 <= cell.row < @rows }

pub fn Floor.is_open(self, cell: Cell) -> Bool { @has(cell) and not @glasses.has(cell) }

// The number of squares between a cell and the rim.
pub fn Floor.room(self, cell: Cell, direction: Direction) -> Int {
  match direction {
    :up => cell.row
    :right => @columns - 1 - cell.column
    :down => @rows - 1 - cell.row
    :left => cell.column
  }
}

// A bottle keeps its place in `bottles` for good. The number on its label is that place plus one.
pub type Tray {
  pub readonly floor: Floor,
  pub readonly bottles: List<Bottle>,
  pub readonly syrup: List<Cell>,
}
  // No bottle is ever off the tray, in a glass, or on top of another.
  claim every bottle in @bottles { @floor.is_open(bottle.cell) }
  claim are_apart(@bottles)

  // A position can be written in only one way, however it came about, so `==` tells two apart.
  claim is_in_reading_order(@syrup)
  claim every bottle in @bottles { bottle.is_sealed or bottle.fizz == 0 }

  // No change, even one that's added later, moves a glass, wipes up syrup, reseals a bottle or lets
  // the fizz out of a sealed one.
  claim every method { is_irreversible(old self, self) }

spec fn is_irreversible(before: Tray, after: Tray) -> Bool {
  after.floor == before.floor
    and after.bottles.size == before.bottles.size
    and every cell in before.syrup { after.syrup.has(cell) }
    and every i, was in before.bottles {
      if after.bottles[i].is_sealed { was.is_sealed and after.bottles[i].fizz >= was.fizz }
    }
}

fn are_apart(bottles: [Bottle]) -> Bool {
  every i, a in bottles {
    every j, b in bottles { i == j or a.cell != b.cell }
  }
}

// Returns none if a bottle has no room where it's been put, an empty one has fizz, or a square has
// syrup twice.
pub fn Tray.of(floor: Floor, bottles: [Bottle], syrup: [Cell] = []) -> Tray? {
  if not bottles.all(bottle => floor.is_open(bottle.cell)) or not are_apart(bottles) { return none }
  if bottles.any(bottle => not bottle.is_sealed and bottle.fizz > 0) or has_twice(syrup) {
    return none
  }

  Tray { floor, bottles, syrup: in_reading_order(syrup) }
}

pub fn Tray.is_served(self) -> Bool {
  // An order is never accepted with a bottle open or in the wrong place.
  claim result == every bottle in @bottles {
    if bottle.coaster is some(coaster) { bottle.is_sealed and bottle.cell == coaster }
  }

  @bottles.all(bottle => bottle.is_parked() or not bottle.is_ordered())
}

pub fn Tray.is_spoiled(self) -> Bool {
  claim result == any bottle in @bottles { bottle.coaster is not none and not bottle.is_sealed }

  @bottles.any(bottle => bottle.is_ordered() and not bottle.is_sealed)
}

// What a bottle would hit if it tried to enter this cell.
pub fn Tray.obstacle(self, cell: Cell) -> Stop? {
  claim match result {
    none => @floor.is_open(cell) and every bottle in @bottles { bottle.cell != cell }
    some(:rim) => not @floor.has(cell)
    some(:glass) => @floor.glasses.has(cell)
    some(:bottle(index)) => 0 <= index < @bottles.size and @bottles[index].cell == cell
    some(:syrup) => false
  }

  if not @floor.has(cell) { return :rim }
  if @floor.glasses.has(cell) { return :glass }
  :bottle(try @bottles.find_where(bottle => bottle.cell == cell))
}

// Works out how far a bottle would go by itself. Syrup halts it on the first sticky square that it
// enters, unless its own jet is driving it.
pub fn Tray.course(self, bottle: Int, direction: Direction, force: Force) -> Slide {
  proved require 0 <= bottle < @bottles.size
  claim terminates
  claim result.bottle == bottle and result.direction == direction and result.force == force
  claim result.from == @bottles[bottle].cell and result.squares >= 0

  // It passes through nothing, and nor does it skip over syrup.
  claim every n in 1..=result.squares {
    @obstacle(result.from.moved(direction, squares: n)) is none
  }

  claim every n in 1..result.squares {
    force == :jet or not @syrup.has(result.from.moved(direction, squares: n))
  }

  claim is_free_run(self, result.from, result.to(), direction, force)
  claim result.squares == 0 or @obstacle(result.to()) is none

  // What it says stopped it is really there.
  claim if result.stop == :syrup {
    force != :jet and result.squares > 0 and @syrup.has(result.to())
  } else {
    @obstacle(result.to().moved(direction)) == some(result.stop)
  }

  claim if force != :jet and result.squares > 0 and @syrup.has(result.to()) {
    result.stop == :syrup
  }

  from = @bottles[bottle].cell
  var squares = 0
  loop {
    decreases @floor.room(from, direction) - squares

    next = from.moved(direction, squares: squares + 1)
    if @obstacle(next) is some(stop) {
      return Slide { bottle, force, direction, from, squares, stop }
    }

    squares += 1
    if force != :jet and @syrup.has(next) {
      return Slide { bottle, force, direction, from, squares, stop: :syrup }
    }
  }
}

// Sends one bottle along its course. This is the only place where a bottle moves or gains fizz.
pub fn Tray.push(edit self, bottle: Int, direction: Direction, force: Force) -> Slide {
  proved require 0 <= bottle < @bottles.size
  claim result == (old self).course(bottle, direction, force)
  claim @floor == old @floor and @syrup == old @syrup and @bottles.size == old @bottles.size
  claim every i, before in old @bottles {
    moved = Bottle { ..before, cell: if i == bottle { result.to() } else { before.cell } }
    @bottles[i] == if result.knocks(i) { moved.knocked() } else { moved }
  }

  // The claim above takes the slide's word for who was knocked, and this one doesn't.
  claim is_lawful_push(old self, self, bottle, direction, force)

  slide = @course(bottle, direction, force)
  @bottles[bottle].cell = slide.to()
  if slide.is_crash() { @bottles[bottle] = @bottles[bottle].knocked() }
  if slide.victim() is some(victim) { @bottles[victim] = @bottles[victim].knocked() }
  slide
}

// Only a full bottle can blow its cap, and nothing ever seals one again.
pub fn Tray.uncap(edit self, bottle: Int) {
  proved require 0 <= bottle < @bottles.size and @bottles[bottle].is_full()

  @bottles[bottle].is_sealed = false
  @bottles[bottle].fizz = 0
}

// Leaves syrup on every square of a slide, from its first to its last.
pub fn Tray.spill(edit self, slide: Slide) {
  claim @floor == old @floor and @bottles == old @bottles
  claim every cell in old @syrup { @syrup.has(cell) }
  claim every n in 0..=slide.squares { @syrup.has(slide.from.moved(slide.direction, squares: n)) }

  // The stripe is sticky, and no other square has become so.
  claim every cell: Cell {
    @syrup.has(cell)
      == ((old @syrup).has(cell) or is_within(slide.from, slide.squares, slide.direction, cell))
  }

  for n in 0..=slide.squares {
    cell = slide.from.moved(slide.direction, squares: n)
    if not @syrup.has(cell) { @syrup.push(cell) }
  }

  @syrup = in_reading_order(@syrup)
}

// The bottles that are ready to erupt, in the order that they'll go.
pub fn Tray.full_bottles(self) -> List<Int> {
  claim every i in result { 0 <= i < @bottles.size and @bottles[i].is_full() }
  claim every i, bottle in @bottles { result.has(i) or not bottle.is_full() }
  claim every a in 0..result.size {
    every b in 0..a { result[b] < result[a] }
  }

  var found = List<Int>()
  for i, bottle in @bottles {
    if bottle.is_full() { found.push(i) }
  }

  found
}
