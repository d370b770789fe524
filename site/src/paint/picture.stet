// Paints one whole frame.
import browser
import ../flavor { flavor_of }
import ../rules/bottle { Bottle }
import ../rules/grid { Cell }
import ../rules/tray { Floor, Tray }
import ./floor { paint_coaster, paint_coaster_mark, paint_glass, paint_syrup, paint_tray, rim }
import ./pen { Pen, center, square }
import ./soda { paint_bottle, paint_gauge }

// The length of so many squares and the rim at each end, in the painters' units.
pub fn span(squares: Int) -> F64 { F64(squares) * square + 2.0 * rim }

pub fn paint_picture(pen: Pen, tray: Tray, clock: F64) {
  pen.reset()
  zoom = F64(pen.canvas.width) / span(tray.floor.columns)
  pen.scale(zoom, zoom)
  pen.translate(rim, rim)
  pen.line_cap = :round
  pen.line_join = :round
  paint_ground(pen, tray.floor, tray.bottles, tray.syrup)
  for i, bottle in tray.bottles { paint_bottle(pen, i, bottle, center(bottle.cell), clock) }
  for bottle in tray.bottles { paint_gauge(pen, bottle, center(bottle.cell)) }
}

fn paint_ground(pen: Pen, floor: Floor, bottles: [Bottle], syrup: [Cell]) {
  paint_tray(pen, floor)
  for i, bottle in bottles {
    if bottle.coaster is some(cell) { paint_coaster(pen, cell, flavor_of(i, bottle)) }
  }

  paint_syrup(pen, syrup)
  for i, bottle in bottles {
    if bottle.coaster is some(cell) { paint_coaster_mark(pen, cell, flavor_of(i, bottle), i + 1) }
  }

  for cell in floor.glasses { paint_glass(pen, cell) }
}
