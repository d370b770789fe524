// Paints one whole frame.
import browser
import ../flavor { flavor_of }
import ../playback { Move, Playback }
import ../rules/bottle { Bottle }
import ../rules/grid { Cell }
import ../rules/tray { Floor, Tray }
import ./effects { paint_blast, paint_knock, paint_tags, paint_warnings }
import ./floor { paint_coaster, paint_coaster_mark, paint_glass, paint_syrup, paint_tray, rim }
import ./pen { Pen, Point, center, square }
import ./soda { paint_bottle, paint_gauge }

// The length of so many squares and the rim at each end, in the painters' units.
pub fn span(squares: Int) -> F64 { F64(squares) * square + 2.0 * rim }

// `time` is how far the playback has got, and `clock` drives the things that never stop.
pub fn paint_picture(pen: Pen, playback: Playback, time: F64, clock: F64) {
  floor = playback.before.floor
  pen.reset()
  zoom = F64(pen.canvas.width) / span(floor.columns)
  pen.scale(zoom, zoom)
  pen.translate(rim, rim)
  pen.line_cap = :round
  pen.line_join = :round

  bottles = playback.bottles_at(time)
  places = List.filled_by(bottles.size, i => place_of(playback, i, bottles[i], time))
  paint_ground(pen, floor, bottles, playback.syrup_at(time))
  for i, bottle in bottles {
    paint_bottle(pen, i, bottle, flavor_of(i, bottles), places[i], clock)
  }

  for i, bottle in bottles { paint_gauge(pen, bottle, places[i]) }
  for index in 0..playback.moves.size { paint_knock(pen, playback, index, time) }
  for blast in playback.blasts { paint_blast(pen, blast.shot, time) }
  queue = playback.queue_at(time)
  paint_warnings(pen, queue, bottles, places)
  paint_tags(pen, queue, bottles, places)
}

pub fn paint_still(pen: Pen, tray: Tray) { paint_picture(pen, Playback { before: tray }, 0.0, 0.0) }

fn place_of(playback: Playback, index: Int, bottle: Bottle, time: F64) -> Point {
  var at = center(bottle.cell)
  for move in playback.moves {
    if move.slide.bottle != index or time < move.start { continue }
    units = if time < move.end { move.covered(time) * square } else { recoil(move, bottle, time) }
    at = at.moved(move.slide.direction, units)
  }

  at
}

// A bottle doesn't fill its square, so it runs on to touch what it hit, and then rocks back.
fn recoil(move: Move, bottle: Bottle, time: F64) -> F64 {
  is_sideways = (bottle.cap.dx == 0) != (move.slide.direction.dx == 0)
  reach = if is_sideways and move.slide.is_crash() { 38.0 } else { 13.0 }
  since = time - move.end
  reach * (-since * 14.0).exp() * (since * 30.0).sin()
}

fn paint_ground(pen: Pen, floor: Floor, bottles: [Bottle], syrup: [Cell]) {
  paint_tray(pen, floor)
  for i, bottle in bottles {
    if bottle.coaster is some(cell) { paint_coaster(pen, cell, flavor_of(i, bottles)) }
  }

  paint_syrup(pen, syrup)
  for i, bottle in bottles {
    if bottle.coaster is some(cell) { paint_coaster_mark(pen, cell, flavor_of(i, bottles), i + 1) }
  }

  for cell in floor.glasses { paint_glass(pen, cell) }
}
