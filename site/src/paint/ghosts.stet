// Paints a preview over the tray: a ghost of each bottle where it would stop, with its new fizz.
import browser
import ../flavor { flavor_of }
import ../preview { Preview }
import ../rules/bottle { Bottle }
import ./effects { paint_queue_tag, shout }
import ./pen { Pen, Point, angle, center, outline }
import ./soda { trace_bottle }

pub fn paint_preview(pen: Pen, now: [Bottle], preview: Preview) {
  for i, ghost in preview.bottles {
    if ghost.cell != now[i].cell { paint_ghost(pen, i, ghost, center(now[i].cell), preview) }
  }

  for tag in preview.queue {
    ghost = preview.bottles[tag.bottle]
    paint_queue_tag(pen, center(ghost.cell), ghost.cap, tag.place)
  }

  for i, ghost in preview.bottles {
    gain = ghost.fizz - now[i].fizz
    at = center(ghost.cell)
    if gain > 0 {
      shout(pen, "+{gain}", Point { x: at.x + 26.0, y: at.y - 30.0 }, 26.0)
    }
  }
}

fn paint_ghost(pen: Pen, index: Int, ghost: Bottle, from: Point, preview: Preview) {
  flavor = flavor_of(index, ghost)
  to = center(ghost.cell)
  (start, end) = (from.moved(preview.direction, 48.0), to.moved(preview.direction, -44.0))
  pen.save()
  pen.begin_path()
  pen.move_to(start.x, start.y)
  pen.line_to(end.x, end.y)
  pen.set_line_dash([0, 14])
  outline(pen, flavor.color, 7.0)
  pen.translate(to.x, to.y)
  pen.rotate(angle(ghost.cap))
  trace_bottle(pen)
  pen.set_line_dash([7, 7])
  outline(pen, flavor.dark, 3.0)
  pen.global_alpha = 0.45
  pen.fill_style = if ghost.is_sealed { flavor.light } else { "white" }
  pen.fill()
  pen.restore()
}
