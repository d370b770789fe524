// Paints the tray itself, and the things that stay put on it.
import browser
import math { tau }
import ../flavor { Flavor }
import ../rules/grid { Cell, Direction }
import ../rules/tray { Floor }
import ./pen { Pen, center, cream, disc, outline, ring, scatter, slab, square, write }

pub const rim = 34.0

pub fn paint_tray(pen: Pen, floor: Floor) {
  (width, height) = (F64(floor.columns) * square, F64(floor.rows) * square)
  paint_rim(pen, width, height)
  pen.save()
  slab(pen, -4.0, -4.0, width + 8.0, height + 8.0, 18.0, "#fbf1d9")
  pen.clip()
  pen.fill_style = "#f0e0bd"
  for row in 0..floor.rows {
    for column in row % 2..floor.columns by 2 {
      pen.fill_rect(F64(column) * square, F64(row) * square, square, square)
    }
  }

  // The rim throws a soft shadow on the floor.
  pen.begin_path()
  pen.round_rect(-4, -2, width + 10.0, height + 10.0, 18)
  for spread in [8.0, 16.0, 26.0] { outline(pen, "rgb(90 45 10 / 0.07)", spread) }
  pen.restore()
}

fn paint_rim(pen: Pen, width: F64, height: F64) {
  slab(pen, -rim, -rim, width + 2.0 * rim, height + 2.0 * rim, 46.0, "#7d1420")
  enamel = pen.create_linear_gradient(0, -rim, width * 0.4, height + rim)
  enamel.add_color_stop(0, "#f0524f")
  enamel.add_color_stop(1, "#bd2331")
  pen.begin_path()
  pen.round_rect(2.0 - rim, 1.0 - rim, width + 2.0 * rim - 4.0, height + 2.0 * rim - 6.0, 44)
  pen.fill_style = enamel
  pen.fill()
  pen.begin_path()
  pen.round_rect(-21, -21, width + 42.0, height + 41.0, 33)
  outline(pen, "#ffd98a", 2.0)
  slab(pen, -9.0, -10.0, width + 18.0, height + 18.0, 23.0, "#8f1824")
}

// A tumbler of iced water, seen from above.
pub fn paint_glass(pen: Pen, cell: Cell) {
  at = center(cell)
  seed = cell.column * 7 + cell.row * 31
  disc(pen, at.x + 4.0, at.y + 6.0, 42.0, "rgb(70 60 30 / 0.2)")
  disc(pen, at.x, at.y, 42.0, "#eaf8f7")
  ring(pen, at.x, at.y, 42.0, "#5f9fa6", 2.0)
  disc(pen, at.x, at.y, 35.0, "#9fd6da")
  disc(pen, at.x + 2.0, at.y + 3.0, 30.0, "#b9e4e5")
  pen.save()
  pen.translate(at.x, at.y)
  pen.rotate(scatter(seed) * tau)
  paint_ice(pen)
  pen.restore()
  pen.begin_path()
  pen.arc(at.x, at.y, 38.0, 0.55 * tau, 0.7 * tau)
  outline(pen, "white", 4.0)
}

fn paint_ice(pen: Pen) {
  for turn in [0.0, 2.0, 2.3] {
    pen.rotate(turn)
    slab(pen, 3.0, -4.0, 20.0, 20.0, 5.0, "rgb(255 255 255 / 0.65)")
    outline(pen, "rgb(95 159 166 / 0.45)", 1.2)
  }
}

// A paper coaster with a scalloped edge. Syrup can cover this, but not the mark that goes on top.
pub fn paint_coaster(pen: Pen, cell: Cell, flavor: Flavor) {
  at = center(cell)
  for i in 0..16 {
    turn = F64(i) * tau / 16.0
    disc(pen, at.x + 36.0 * turn.cos(), at.y + 36.0 * turn.sin(), 8.5, flavor.color)
  }

  disc(pen, at.x, at.y, 36.0, cream)
}

pub fn paint_coaster_mark(pen: Pen, cell: Cell, flavor: Flavor, number: Int) {
  at = center(cell)
  disc(pen, at.x, at.y, 21.0, cream)
  ring(pen, at.x, at.y, 22.0, flavor.color, 4.0)
  ring(pen, at.x, at.y, 38.0, flavor.color, 4.0)
  write(pen, "{number}", at.x, at.y, 27.0, flavor.dark)
}

// The puddles are filled as one shape, so that they're no darker where they run together.
pub fn paint_syrup(pen: Pen, cells: [Cell]) {
  pen.begin_path()
  for cell in cells { trace_puddle(pen, cell, cells) }
  pen.fill_style = "rgb(204 120 12 / 0.8)"
  pen.fill()
  for cell in cells {
    at = center(cell)
    start = 3.4 + scatter(cell.column + cell.row * 9) * 0.6
    pen.begin_path()
    pen.arc(at.x, at.y, 27.0, start, start + 0.7)
    outline(pen, "rgb(255 232 170 / 0.7)", 4.0)
    ring(pen, at.x + 14.0, at.y + 19.0, 3.5, "rgb(255 232 170 / 0.55)", 1.5)
  }
}

fn trace_puddle(pen: Pen, cell: Cell, cells: [Cell]) {
  at = center(cell)
  seed = cell.column * 53 + cell.row * 191
  trace_blob(pen, at.x, at.y, 39.0)
  for i in 0..6 {
    turn = (F64(i) + scatter(seed + i)) * tau / 6.0
    (reach, radius) = if i % 3 == 0 { (46.0, 3.5) } else { (22.0, 22.0) }
    trace_blob(pen, at.x + reach * turn.cos(), at.y + reach * turn.sin(), radius)
  }

  for direction in [Direction.right, Direction.down] {
    if not cells.has(cell.moved(direction)) { continue }
    for step in 1..10 {
      between = at.moved(direction, 10.0 * F64(step))
      trace_blob(pen, between.x, between.y, 33.0 + 5.0 * (F64(step) * tau / 10.0).cos())
    }
  }
}

fn trace_blob(pen: Pen, x: F64, y: F64, radius: F64) {
  pen.move_to(x + radius, y)
  pen.arc(x, y, radius, 0, tau)
}
