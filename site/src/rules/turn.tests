import ./bottle { Bottle }
import ./grid { Cell }
import ./helpers { crowded_tray, tray_of, written }
import ./tray { Floor }

// A slow, plain model of the rules. Its bottles really do move together, one square at a time.
data Model { floor: Floor, bottles: List<Bottle>, syrup: Set<Cell>, erupted: List<Int> = [] }

fn beyond(cell: Cell, dx: Int, dy: Int) -> Cell {
  Cell { column: cell.column + dx, row: cell.row + dy }
}

fn Model.is_wall(self, cell: Cell) -> Bool {
  is_inside = 0 <= cell.column < @floor.columns and 0 <= cell.row < @floor.rows
  not is_inside or @floor.glasses.has(cell)
}

fn Model.bottle_at(self, cell: Cell) -> Int? { @bottles.find_where(bottle => bottle.cell == cell) }

fn Model.knock(edit self, i: Int) {
  if @bottles[i].is_sealed and @bottles[i].fizz < 5 { @bottles[i].fizz += 1 }
}

// A bottle is held up by a wall, or by a bottle that has stopped or is held up itself.
fn Model.is_held_up(self, i: Int, moving: [Int], dx: Int, dy: Int) -> Bool {
  next = beyond(@bottles[i].cell, dx, dy)
  other = @bottle_at(next) else return @is_wall(next)
  not moving.has(other) or @is_held_up(other, moving, dx, dy)
}

fn Model.tilt(edit self, dx: Int, dy: Int) {
  var moving = List.filled_by(@bottles.size, i => i), has_speed = false
  while not moving.is_empty() {
    stopped = moving.filter(i => @is_held_up(i, moving, dx, dy))
    for i in stopped {
      if not has_speed { continue }
      @knock(i)
      if @bottle_at(beyond(@bottles[i].cell, dx, dy)) is some(other) { @knock(other) }
    }

    moving.retain(i => not stopped.has(i))
    for i in moving { @bottles[i].cell = beyond(@bottles[i].cell, dx, dy) }
    moving.retain(i => not @syrup.has(@bottles[i].cell))
    has_speed = true
  }
}

fn Model.shove(edit self, i: Int, dx: Int, dy: Int, is_jet: Bool, has_speed: Bool) {
  if is_jet { @syrup.add(@bottles[i].cell) }
  next = beyond(@bottles[i].cell, dx, dy)
  other = @bottle_at(next)
  if other is none and not @is_wall(next) {
    @bottles[i].cell = next
    if is_jet or not @syrup.has(next) { @shove(i, dx, dy, is_jet, true) }
    return
  }

  if has_speed { @knock(i) }
  if other is some(victim) {
    @knock(victim)
    @shove(victim, dx, dy, false, false)
  }
}

fn Model.erupt_all(edit self) {
  while @bottles.find_where(bottle => bottle.fizz == 5) is some(i) {
    @erupted.push(i)
    @bottles[i].is_sealed = false
    @bottles[i].fizz = 0
    cap = @bottles[i].cap
    @shove(i, -cap.dx, -cap.dy, true, false)
  }
}

test "turns agree with the plain model" (seed: u32, tilts: List<Direction>) {
  var tray = crowded_tray(seed), erupted = List<Int>()
  var model = Model { floor: tray.floor, bottles: tray.bottles, syrup: Set.of(tray.syrup) }
  for direction in tilts {
    before = copy tray
    turn = take_turn(edit tray, direction)
    erupted += turn.eruptions.map(eruption => eruption.shot.bottle)
    model.tilt(direction.dx, direction.dy)
    model.erupt_all()
    expect tray.bottles == model.bottles and erupted == model.erupted
    expect Set.of(tray.syrup) == model.syrup
    expect turn.is_idle() == (tray == before)
  }

  expect Set.of(erupted).size == erupted.size
}

test "a tilt fills a spare, which fires the order where no tilt could" {
  var tray = tray_of("2<4 . . . / . ### . . / . . 1^0 .")
  _ = take_turn(edit tray, :down)
  expect written(tray) == ". . . . / . ### . . / ~~~ 2<- . 1^2"
}
