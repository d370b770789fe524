// Sparks, foam and signs. Each is worked out from the time alone, so there's nothing to tidy up
// when a turn is cut short.
import browser
import math { tau }
import ../playback { Move, Playback }
import ../rules/bottle { Bottle }
import ../rules/grid { Direction, opposite }
import ../rules/queue { Tag }
import ./pen {
  Pen, Point, angle, center, cream, disc, ink, outline, ring, scatter, slab, square, write,
}

const gold = "#ffd54a"

const tag_width = 56
const tag_height = 30

// How much of its life an effect has had, from 0 to 1, or none if it isn't showing.
fn age(time: F64, start: F64, life: F64) -> F64? {
  if start <= time < start + life { (time - start) / life } else { none }
}

// A spark where the bottle hit, and a "+1" over each bottle that gained from it.
pub fn paint_knock(pen: Pen, playback: Playback, index: Int, time: F64) {
  move = playback.moves[index]
  part = age(time, move.end, 0.7) else return
  slide = move.slide
  if not slide.is_crash() and slide.victim() is none { return }
  contact = center(slide.to()).moved(slide.direction, 0.5 * square)
  if part < 0.35 { paint_star(pen, contact, 14.0 + 45.0 * part, 7, "white") }
  pen.global_alpha = min(1.0, 3.0 * (1.0 - part))
  for i in playback.gainers(index) {
    // The two ends of a bottle keep their own signs, in case it's knocked on both.
    at = contact.moved(slide.direction, if i == slide.bottle { -28.0 } else { 28.0 })
    shout(pen, "+1", Point { x: at.x, y: at.y - 14.0 - 24.0 * part }, 25.0)
  }

  pen.global_alpha = 1
}

pub fn paint_blast(pen: Pen, shot: Move, time: F64) {
  paint_foam(pen, shot, time)
  part = age(time, shot.start, 0.6) else return
  forward = opposite(shot.slide.direction)
  mouth = center(shot.slide.from).moved(forward, 40.0)
  pen.global_alpha = min(1.0, 3.0 * (1.0 - part))
  paint_flying_cap(pen, mouth.moved(forward, 190.0 * part.sqrt()), part)
  sign = center(shot.slide.from).moved(forward, 12.0)
  paint_star(pen, sign, 46.0 + 20.0 * part.sqrt(), 11, gold)
  write(pen, "POP!", sign.x, sign.y, 25.0, "#b3202e")
  pen.global_alpha = 1
}

// Each puff leaves the neck at its own moment of the flight, and drifts back from there.
fn paint_foam(pen: Pen, shot: Move, time: F64) {
  (direction, count) = (shot.slide.direction, 30 + 16 * shot.slide.squares)
  for i in 0..count {
    born = shot.start + (shot.end + 0.2 - shot.start) * F64(i) / F64(count)
    part = age(time, born, 0.45 + 0.5 * scatter(i)) else continue
    neck = center(shot.slide.from).moved(direction, shot.covered(born) * square - 46.0)
    heading = angle(opposite(direction)) + 1.3 * (scatter(i + 200) - 0.5)
    reach = (20.0 + 70.0 * scatter(i + 400)) * part.sqrt()
    radius = (7.0 + 13.0 * scatter(i + 600)) * (part.sqrt() * tau / 2.0).sin()
    (x, y) = (neck.x + reach * heading.cos(), neck.y + reach * heading.sin())
    disc(pen, x, y, radius, if i % 4 == 0 { "#e9bd7c" } else { "#fffaf0" })
    outline(pen, "rgb(170 110 40 / 0.4)", 1.2)
  }
}

fn paint_flying_cap(pen: Pen, at: Point, part: F64) {
  pen.save()
  pen.translate(at.x, at.y)
  pen.rotate(part * 9.0)
  pen.scale(1.0, 0.25 + 0.75 * (part * 16.0).cos().abs())
  paint_star(pen, Point { x: 0.0, y: 0.0 }, 16.0, 12, "#f6c445")
  disc(pen, 0.0, 0.0, 10.0, "#f6c445")
  pen.restore()
}

// Rings each full bottle, and points the way that it will shoot. `places` has where each bottle is.
// These reach into the next square, so paint them before any lettering.
pub fn paint_warnings(pen: Pen, queue: [Tag], bottles: [Bottle], places: [Point]) {
  for tag in queue {
    (at, backward) = (places[tag.bottle], opposite(bottles[tag.bottle].cap))
    ring(pen, at.x, at.y, 52.0, "#ff6b4a", 5.0)
    paint_arrow(pen, at.moved(backward, 68.0), backward, 13.0, "#ff6b4a")
  }
}

// Marks each full bottle with its place in the order of eruptions.
pub fn paint_tags(pen: Pen, queue: [Tag], bottles: [Bottle], places: [Point]) {
  (width, height) = (F64(tag_width), F64(tag_height))
  for tag in queue {
    at = tag_center(places[tag.bottle], bottles[tag.bottle].cap)
    slab(pen, at.x - width / 2.0, at.y - height / 2.0, width, height, height / 2.0, ink)
    outline(pen, "#ff6b4a", 3.0)
    write(pen, ordinal(tag.place), at.x, at.y, 20.0, cream)
  }
}

pub fn tag_center(at: Point, cap: Direction) -> Point {
  (right, down) = tag_offset(cap)
  Point { x: at.x + F64(right), y: at.y + F64(down) }
}

// The tag goes where it hides none of the bottle's cap, number or gauge.
fn tag_offset(cap: Direction) -> (Int, Int) {
  // It's all on the bottle's own square, so it can't be taken for a neighbor's, or cover one's.
  claim 2 * result.0.abs() + tag_width <= 100 and 2 * result.1.abs() + tag_height <= 100

  if cap.dx == 0 { (-20, 18 * cap.dy) } else { (-20, -33) }
}

fn paint_arrow(pen: Pen, at: Point, direction: Direction, size: F64, color: Str) {
  pen.save()
  pen.translate(at.x, at.y)
  pen.rotate(angle(direction))
  pen.begin_path()
  for (x, y) in [(size, 0.0), (-size, -1.2 * size), (-size, 1.2 * size)] { pen.line_to(x, y) }
  pen.close_path()
  pen.fill_style = color
  pen.fill()
  outline(pen, ink, 2.5)
  pen.restore()
}

// A tray has at most nine bottles.
table ordinal(turn: Int) -> Text {
  1    => "1st"
  2    => "2nd"
  3    => "3rd"
  else => "{turn}th"
}

expect [1, 2, 3, 4].map(ordinal) == ["1st", "2nd", "3rd", "4th"]

fn paint_star(pen: Pen, at: Point, radius: F64, points: Int, color: Str) {
  pen.begin_path()
  for i in 0..2 * points {
    turn = F64(i) * tau / F64(2 * points)
    reach = if i % 2 == 0 { radius } else { 0.6 * radius }
    pen.line_to(at.x + reach * turn.cos(), at.y + reach * turn.sin())
  }

  pen.close_path()
  pen.fill_style = color
  pen.fill()
  outline(pen, "#b5651d", 2.0)
}

// Gold letters with a dark edge, which can be read on anything.
pub fn shout(pen: Pen, text: Str, at: Point, size: F64) {
  write(pen, text, at.x, at.y, size, ink)
  pen.stroke_style = ink
  pen.line_width = 6
  pen.stroke_text(text, at.x, at.y + size * 0.36)
  write(pen, text, at.x, at.y, size, gold)
}
