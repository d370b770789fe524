// The tilt that the player is thinking about, by dragging the tray, pointing at a button or
// pressing Shift with an arrow.
import extra/gestures
import ./panels
import ./play
import ./preview { Preview }
import ./rules/grid { Direction }
import ./show

// A drag of fewer pixels than this is a change of mind, and one of `full_pull` leans all the way.
const least_pull = 28.0
const full_pull = 90.0

data Pull { x: F64 = 0.0, y: F64 = 0.0 }

var pointers = gestures.Pointers.new()
var pull: Pull? = none
var pointed_at: Direction? = none

// This is kept apart, since it stays when the pointer leaves a button.
var keyed: Direction? = none

live pulled = if @pull is some(held) { direction_of(held) } else { none }
live is_ready = show.is_settled and play.outcome == :playing

live aimed = if @keyed is not none { @keyed } else if @pull is none { @pointed_at } else { @pulled }

pub live preview = if @is_ready { @aimed.map(way => Preview.of(play.game.tray, way)) } else { none }

// How far the tray leans to the right and toward the player, each from -1 to 1.
pub live lean = if @pull is some(held) and @is_ready {
  ((held.x / full_pull).clamp(-1.0, 1.0), (held.y / full_pull).clamp(-1.0, 1.0))
} else if show.playback.direction is some(way) and show.time < show.playback.level_at {
  (F64(way.dx), F64(way.dy))
} else {
  (0.0, 0.0)
}

fn direction_of(held: Pull) -> Direction? {
  if max(held.x.abs(), held.y.abs()) < least_pull { return none }
  Direction.all.max_by(way => F64(way.dx) * held.x + F64(way.dy) * held.y)
}

pub fn point_at(direction: Direction?) {
  @pointed_at = direction
  if direction is not none { @keyed = none }
}

// A drag is called off, or letting go would make some other tilt than the one that's shown.
pub fn preview_by_key(direction: Direction) {
  @keyed = direction
  @pointed_at = none
  @pull = none
}

pub fn end_key_preview() { @keyed = none }

// A second finger calls the drag off.
pub fn press(event: PointerEvent) {
  if event.button != 0 { return }
  @pointers.press(event)
  @pull = if @pointers.count() == 1 { Pull {} } else { none }
}

pub fn move(event: PointerEvent) {
  motion = @pointers.move(event) else return
  @pull = @pull.map(held => Pull { x: held.x + motion.dx, y: held.y + motion.dy })
  if @pulled is not none { @keyed = none }
}

pub fn lift(event: PointerEvent) {
  @pointers.lift(event)
  chosen = @pulled
  @pull = none
  if chosen is some(direction) { play.tilt(direction) }
}

pub fn cancel(event: PointerEvent) {
  @pointers.cancel(event)
  @pull = none
}

// An aim is only good for the tray that it was taken on, and while that's in sight.
task forget_aim {
  restart on play.game, panels.shown

  @pull = none
  @pointed_at = none
  @keyed = none
}
