// Paints a bottle. Its shape is drawn round the origin with the cap to the right, and then turned.
import browser
import ../flavor { Flavor }
import ../rules/bottle { Bottle, full }
import ./pen { Pen, Point, angle, cream, disc, ink, outline, ring, scatter, slab, write }

// `clock` is in seconds, and keeps the bubbles moving.
pub fn paint_bottle(pen: Pen, index: Int, bottle: Bottle, flavor: Flavor, at: Point, clock: F64) {
  turn = angle(bottle.cap) + tremble(bottle, clock + F64(index))
  paint_shadow(pen, bottle, at, turn)
  pen.save()
  pen.translate(at.x, at.y)
  pen.rotate(turn)
  if bottle.is_sealed {
    paint_soda(pen, flavor)
    paint_bubbles(pen, index, bottle.fizz, clock)
    paint_cap(pen, flavor)
  } else {
    paint_empty(pen)
  }

  slab(pen, -36.0, -19.0, 42.0, 4.5, 2.2, "rgb(255 255 255 / 0.55)")
  pen.restore()
  paint_label(pen, index, bottle, flavor, at)
}

// A bottle that's one knock from full shivers, and a full one rattles.
fn tremble(bottle: Bottle, clock: F64) -> F64 {
  if bottle.is_full() { return 0.09 * (clock * 70.0).sin() }
  if bottle.fizz == full - 1 { 0.02 * (clock * 38.0).sin() } else { 0.0 }
}

pub fn trace_bottle(pen: Pen) {
  pen.begin_path()
  pen.move_to(41, -9)
  pen.line_to(33, -9)
  pen.bezier_curve_to(20, -9, 22, -24, 4, -24)
  pen.arc_to(-46, -24, -46, 0, 11)
  pen.arc_to(-46, 24, 4, 24, 11)
  pen.line_to(4, 24)
  pen.bezier_curve_to(22, 24, 20, 9, 33, 9)
  pen.line_to(41, 9)
  pen.close_path()
}

fn paint_shadow(pen: Pen, bottle: Bottle, at: Point, turn: F64) {
  pen.save()
  pen.translate(at.x + 3.0, at.y + 6.0)
  pen.rotate(turn)
  trace_bottle(pen)
  pen.fill_style = "rgb(60 30 10 / {if bottle.is_sealed { 0.3 } else { 0.14 }})"
  pen.fill()
  pen.restore()
}

fn paint_soda(pen: Pen, flavor: Flavor) {
  shading = pen.create_linear_gradient(0, -24, 0, 24)
  for (offset, color) in [
    (0.0, flavor.color),
    (0.25, flavor.light),
    (0.6, flavor.color),
    (1.0, flavor.dark),
  ] {
    shading.add_color_stop(offset, color)
  }

  trace_bottle(pen)
  pen.fill_style = shading
  pen.fill()
  outline(pen, flavor.dark, 2.5)
}

fn paint_empty(pen: Pen) {
  trace_bottle(pen)
  pen.fill_style = "rgb(222 240 228 / 0.85)"
  pen.fill()
  outline(pen, "#6d8f80", 2.5)
  slab(pen, 38.0, -11.0, 6.0, 22.0, 3.0, "#deefe4")
  outline(pen, "#6d8f80", 2.0)
}

// The fizzier the soda, the more bubbles stream toward its cap, and the faster they go.
fn paint_bubbles(pen: Pen, index: Int, fizz: Int, clock: F64) {
  for i in 0..2 + 5 * fizz {
    seed = index * 97 + i * 3
    along = (scatter(seed) + clock * (0.1 + 0.16 * F64(fizz))).floor_mod(1.0)
    spread = (100.0 * (1.0 - along) * 0.55).clamp(4.0, 19.0)
    y = (scatter(seed + 1) * 2.0 - 1.0) * spread
    disc(pen, -40.0 + 72.0 * along, y, 1.1 + 1.6 * scatter(seed + 2), "rgb(255 255 255 / 0.7)")
  }
}

fn paint_cap(pen: Pen, flavor: Flavor) {
  slab(pen, 36.0, -13.0, 11.0, 26.0, 3.0, "#f6c445")
  outline(pen, flavor.dark, 2.0)
  pen.fill_style = "#a87412"
  for y in [-7.0, -1.0, 5.0] { pen.fill_rect(37, y, 6, 2) }
}

// The number stays upright, whichever way the bottle lies.
pub fn paint_label(pen: Pen, index: Int, bottle: Bottle, flavor: Flavor, middle: Point) {
  at = middle.moved(bottle.cap, -15.0)
  color = if bottle.is_sealed { flavor.dark } else { "#6d8f80" }
  disc(pen, at.x, at.y, 14.0, cream)
  ring(pen, at.x, at.y, 14.0, color, 1.5)
  write(pen, "{index + 1}", at.x, at.y, 20.0, color)
}

// A row of lamps beside the bottle, with one lit for each level of fizz.
pub fn paint_gauge(pen: Pen, bottle: Bottle, at: Point) {
  if not bottle.is_sealed { return }
  pen.save()
  pen.translate(at.x, at.y)
  if bottle.cap.dx == 0 { pen.rotate(angle(:up)) }
  slab(pen, -38.0, 28.0, 76.0, 18.0, 9.0, ink)
  lit = if bottle.fizz >= full - 1 { "#ff6b4a" } else { "#ffd54a" }
  for level in 0..full {
    disc(
      pen,
      -28.0 + 14.0 * F64(level),
      37.0,
      5.2,
      if level < bottle.fizz { lit } else { "#65534a" },
    )
  }

  pen.restore()
}
