// Paints a preview over the tray: a ghost of each bottle where it would stop, with its new fizz.
import browser
import ../flavor { flavor_of }
import ../preview { Preview }
import ../rules/bottle { Bottle }
import ./effects { paint_tags, paint_warnings, shout }
import ./pen { Pen, Point, angle, center, outline, slab, square }
import ./soda { paint_label, trace_bottle }

const veil = "rgb(251 241 217 / 0.75)"

pub fn paint_preview(pen: Pen, now: [Bottle], preview: Preview) {
  places = preview.bottles.map(ghost => center(ghost.cell))
  for i, ghost in preview.bottles {
    if ghost.cell == now[i].cell { continue }

    // A bottle that's about to leave this square fades, so that it isn't taken for the ghost.
    if now.any(bottle => bottle.cell == ghost.cell) {
      slab(pen, places[i].x - 50.0, places[i].y - 50.0, square, square, 16.0, veil)
    }

    paint_ghost(pen, i, ghost, center(now[i].cell), preview)
  }

  paint_warnings(pen, preview.queue, preview.bottles, places)
  for i, ghost in preview.bottles {
    paint_label(pen, i, ghost, flavor_of(i, now), places[i])
    gain = ghost.fizz - now[i].fizz
    if gain > 0 {
      shout(pen, "+{gain}", Point { x: places[i].x + 30.0, y: places[i].y - 30.0 }, 26.0)
    }
  }

  paint_tags(pen, preview.queue, preview.bottles, places)
}

fn paint_ghost(pen: Pen, index: Int, ghost: Bottle, from: Point, preview: Preview) {
  flavor = flavor_of(index, preview.bottles)
  to = center(ghost.cell)
  (start, end) = (from.moved(preview.direction, 48.0), to.moved(preview.direction, -44.0))
  pen.save()
  pen.begin_path()
  pen.move_to(start.x, start.y)
  pen.line_to(end.x, end.y)
  pen.set_line_dash([0, 14])
  outline(pen, flavor.color, 7.0)
  pen.translate(to.x, to.y)
  pen.rotate(angle(ghost.cap))
  trace_bottle(pen)
  pen.set_line_dash([7, 7])
  outline(pen, flavor.dark, 3.0)
  pen.global_alpha = 0.45
  pen.fill_style = if ghost.is_sealed { flavor.light } else { "white" }
  pen.fill()
  pen.restore()
}
