// The square that the player has chosen in the editor, and anything that they're moving.
import ../panels
import ../rules/change { Thing, changed, things_at }
import ../rules/grid { Cell, Direction }
import ../rules/layout { Layout }
import ./draft

var chosen = Cell { column: 0, row: 0 }

// A thing goes by its number or its square, so it means something only on the draft it came from.
var lifted: (Layout, Thing)? = none

// The pointer that's down, and may be dragging.
var grip: Int? = none

// It stays on the tray as that shrinks.
pub live cell = nearest(@chosen)
pub live things = things_at(draft.layout, @cell)

pub live held: Thing? = if @lifted is some((from, thing)) and from == draft.layout {
  thing
} else {
  none
}

// The draft, with what's held shown on the chosen square if it may go there.
pub live shown = if @held is some(thing) { tried(thing, @cell) } else { draft.layout }

fn nearest(cell: Cell) -> Cell {
  floor = draft.layout.tray.floor
  Cell { column: cell.column.clamp(0, floor.columns - 1), row: cell.row.clamp(0, floor.rows - 1) }
}

fn tried(thing: Thing, cell: Cell) -> Layout {
  changed(draft.layout, :put(thing, cell)) catch _ { draft.layout }
}

pub fn focus() { Window.focus("square-{@cell.name()}") }

pub fn step(direction: Direction) {
  @chosen = nearest(@cell.moved(direction))
  draft.say("")
  focus()
}

// Chooses a square, and puts down there whatever is held.
pub fn press(cell: Cell) {
  @chosen = cell
  draft.say("")
  thing = copy @held else return
  let_go()
  draft.make(:put(thing, cell))
}

pub fn lift(thing: Thing) {
  @lifted = (draft.layout, thing)
  draft.say("")
  focus()
}

pub fn let_go() {
  @lifted = none
  @grip = none
}

// A second finger calls a drag off.
pub fn grab(event: PointerEvent) {
  if @grip is not none { return let_go() }
  if event.button == 0 and @held is none { @grip = event.id }
}

// The event is measured from the square that the pointer went down on, whose top thing is dragged.
pub fn drag(from: Cell, event: PointerEvent) {
  if @grip != some(event.id) { return }
  over = square_under(from, event)
  if @held is none and over == from { return }
  thing = copy things_at(draft.layout, from).first() else return
  @chosen = nearest(over)
  lift(thing)
}

pub fn release() {
  if @grip is not none and @held is not none { press(@cell) }
  @grip = none
}

pub fn cancel_drag() {
  if @grip is not none { let_go() }
}

// A drag ends in a click on the square that it left, which mustn't be chosen again.
pub fn click(cell: Cell, event: PointerEvent) {
  if event.click_count == 0 or event.touch or square_under(cell, event) == cell { press(cell) }
}

fn square_under(from: Cell, event: PointerEvent) -> Cell {
  Cell {
    column: from.column + (event.x / event.width).floor().to_int_clamped(-6, 6),
    row: from.row + (event.y / event.height).floor().to_int_clamped(-6, 6),
  }
}

task start_afresh {
  restart on draft.layout, panels.shown

  let_go()
}
