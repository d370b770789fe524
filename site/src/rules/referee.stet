// The rules as a referee would judge them, from how the tray lay before and after. None of this is
// built. It's what the claims measure the code against, so it must never call the code that moves
// or knocks a bottle, or believe what a slide says stopped it.
import ./bottle { Bottle }
import ./eruption { Eruption }
import ./grid { Cell, Direction }
import ./slide { Force, Slide }
import ./tray { Floor, Tray }
import ./turn { Turn }

// A turn is one tilt, and then eruptions until no bottle is full.
pub spec fn is_lawful_turn(before: Tray, direction: Direction, turn: Turn, after: Tray) -> Bool {
  turn.direction == direction
    and is_lawful_tilt(before, turn.tilted, direction)
    and are_lawful_eruptions(turn.tilted, turn.eruptions, after)
    and every bottle in after.bottles { not is_full(bottle) }
}

// A tilt slides every bottle until it meets something, and only collisions add fizz.
pub spec fn is_lawful_tilt(before: Tray, after: Tray, direction: Direction) -> Bool {
  after.floor == before.floor
    and after.syrup == before.syrup
    and after.bottles.size == before.bottles.size
    and none_has_overtaken(before, after, direction)
    and every i in 0..before.bottles.size {
      has_run(before, after, i, direction)
        and has_come_to_rest(before, after, i, direction)
        and has_fizz_of_tilt(before, after, i, direction)
    }
}

pub spec fn none_has_overtaken(before: Tray, after: Tray, direction: Direction) -> Bool {
  every i, a in before.bottles {
    every j, b in before.bottles {
      if is_ahead(a.cell, b.cell, direction) {
        is_ahead(after.bottles[i].cell, after.bottles[j].cell, direction)
      }
    }
  }
}

// The bottle has gone straight ahead, if anywhere, through no glass and over no syrup.
pub spec fn has_run(before: Tray, after: Tray, bottle: Int, direction: Direction) -> Bool {
  (from, to) = (before.bottles[bottle].cell, after.bottles[bottle].cell)
  is_clear_run(before.floor, from, to, direction)
    and every cell in after.syrup { not is_between(from, to, direction, cell) }
}

pub spec fn has_come_to_rest(before: Tray, after: Tray, bottle: Int, direction: Direction) -> Bool {
  is_stuck(before, after, bottle) or is_blocked(after, after.bottles[bottle].cell, direction)
}

// In a tilt, a bottle takes one knock if it crashes, and one if another crashes into it.
pub spec fn has_fizz_of_tilt(before: Tray, after: Tray, bottle: Int, direction: Direction) -> Bool {
  was_run_into = any i, other in after.bottles {
    has_crashed(before, after, i) and is_next(other.cell, after.bottles[bottle].cell, direction)
  }

  knocks = Int(has_crashed(before, after, bottle)) + Int(was_run_into)
  has_taken(before.bottles[bottle], after.bottles[bottle], knocks)
}

// Nothing has anywhere to slide, and nothing is about to erupt.
pub spec fn is_at_rest(tray: Tray, direction: Direction) -> Bool {
  are_all_blocked(tray, direction) and every bottle in tray.bottles { not is_full(bottle) }
}

pub spec fn are_all_blocked(tray: Tray, direction: Direction) -> Bool {
  every bottle in tray.bottles { is_blocked(tray, bottle.cell, direction) }
}

// Each eruption is lawful on the tray that the one before it left, and nothing else happens.
pub spec fn are_lawful_eruptions(start: Tray, eruptions: [Eruption], end: Tray) -> Bool {
  end == tray_after(start, eruptions, eruptions.size) and every k, eruption in eruptions {
    is_lawful_eruption(tray_after(start, eruptions, k), eruption, eruption.aftermath)
  }
}

pub spec fn tray_after(start: Tray, eruptions: [Eruption], done: Int) -> Tray {
  if done == 0 { start } else { eruptions[done - 1].aftermath }
}

pub spec fn is_lawful_eruption(before: Tray, eruption: Eruption, after: Tray) -> Bool {
  shot = eruption.shot
  after.floor == before.floor
    and after.bottles.size == before.bottles.size
    and is_next_to_erupt(before, shot.bottle)
    and has_shot_backward(before, shot, after)
    and every i, bottle in before.bottles {
      eruption.waiting.has(i) == (is_full(bottle) and i != shot.bottle)
    }
    and has_left_stripe(before, shot, after)
    and every i in 0..before.bottles.size {
      if i != shot.bottle { has_borne_blast(before, eruption, after, i) }
    }
}

// It's full, and no bottle with a lower number is.
pub spec fn is_next_to_erupt(tray: Tray, bottle: Int) -> Bool {
  0 <= bottle < tray.bottles.size
    and is_full(tray.bottles[bottle])
    and every i in 0..bottle { not is_full(tray.bottles[i]) }
}

pub spec fn is_full(bottle: Bottle) -> Bool { bottle.is_sealed and bottle.fizz == 5 }

// The bottle is empty, and has gone away from its cap as far as it could, just as `shot` reports.
pub spec fn has_shot_backward(before: Tray, shot: Slide, after: Tray) -> Bool {
  (was, now) = (before.bottles[shot.bottle], after.bottles[shot.bottle])
  (shot.direction.dx, shot.direction.dy) == (-was.cap.dx, -was.cap.dy)
    and now == Bottle { ..was, cell: now.cell, fizz: 0, is_sealed: false }
    and shot.from == was.cell
    and shot.squares == gap(was.cell, now.cell, shot.direction)
    and is_free_run(before, was.cell, now.cell, shot.direction, :jet)
    and is_blocked(before, now.cell, shot.direction)
}

// Every square of the shot is sticky, and no other square has become so.
pub spec fn has_left_stripe(before: Tray, shot: Slide, after: Tray) -> Bool {
  every cell: Cell {
    after.syrup.has(cell)
      == (before.syrup.has(cell) or is_within(shot.from, shot.squares, shot.direction, cell))
  }
}

// A bottle that's hit takes a knock and slides on, and takes another if it crashes. One that isn't
// hit is left just as it was.
pub spec fn has_borne_blast(before: Tray, eruption: Eruption, after: Tray, bottle: Int) -> Bool {
  (was, now, direction) = (before.bottles[bottle], after.bottles[bottle], eruption.shot.direction)
  is_hit = is_next(after.bottles[eruption.shot.bottle].cell, was.cell, direction)
    or is_hit_by_ram(before, eruption.rams, after, bottle, direction)

  is_among(eruption.rams, bottle) == is_hit
    and if is_hit {
      has_slid_on(before, after, bottle, direction)
        and has_taken(was, now, 1 + Int(has_crashed(before, after, bottle)))
    } else {
      now == was
    }
}

// A rammed bottle has ended right behind where this one lay, and it wasn't syrup that stopped it.
pub spec fn is_hit_by_ram(
  before: Tray,
  rams: [Slide],
  after: Tray,
  bottle: Int,
  direction: Direction,
) -> Bool {
  any i, other in after.bottles {
    is_among(rams, i)
      and not is_stuck(before, after, i)
      and is_next(other.cell, before.bottles[bottle].cell, direction)
  }
}

pub spec fn is_among(slides: [Slide], bottle: Int) -> Bool {
  any slide in slides { slide.bottle == bottle }
}

pub spec fn has_slid_on(before: Tray, after: Tray, bottle: Int, direction: Direction) -> Bool {
  (from, to) = (before.bottles[bottle].cell, after.bottles[bottle].cell)
  is_free_run(before, from, to, direction, :ram)
    and (is_stuck(before, after, bottle) or is_blocked(before, to, direction))
}

// One bottle has run until it met something. Unless that was syrup, it took a knock if it had got
// going, and so did a bottle that it met. A jet or a ram knocks the next bottle even from touching.
pub spec fn is_lawful_push(
  before: Tray,
  after: Tray,
  bottle: Int,
  direction: Direction,
  force: Force,
) -> Bool {
  (from, to) = (before.bottles[bottle].cell, after.bottles[bottle].cell)
  is_halted = force != :jet and is_stuck(before, after, bottle)
  has_hit = not is_halted and (to != from or force != :gravity)
  is_free_run(before, from, to, direction, force)
    and (is_halted or is_blocked(before, to, direction))
    and has_taken(before.bottles[bottle], after.bottles[bottle], Int(has_hit and to != from))
    and every i, was in before.bottles {
      knocks = Int(has_hit and is_next(to, was.cell, direction))
      i == bottle
        or (after.bottles[i].cell == was.cell and has_taken(was, after.bottles[i], knocks))
    }
}

// No glass or bottle lies on the way, and nor does syrup, unless a jet is skidding across it.
pub spec fn is_free_run(
  tray: Tray,
  from: Cell,
  to: Cell,
  direction: Direction,
  force: Force,
) -> Bool {
  is_clear_run(tray.floor, from, to, direction)
    and every other in tray.bottles { not is_between(from, to, direction, other.cell) }
    and (force == :jet or every cell in tray.syrup { not is_between(from, to, direction, cell) })
}

// Each knock has added a level, up to five, and nothing else has changed but the bottle's square.
pub spec fn has_taken(was: Bottle, now: Bottle, knocks: Int) -> Bool {
  now == Bottle { ..was, cell: now.cell, fizz: now.fizz }
    and now.fizz == if was.is_sealed { min(was.fizz + knocks, 5) } else { was.fizz }
}

// It moved, and it wasn't syrup that stopped it.
pub spec fn has_crashed(before: Tray, after: Tray, bottle: Int) -> Bool {
  cell = after.bottles[bottle].cell
  cell != before.bottles[bottle].cell and not after.syrup.has(cell)
}

// It moved, and ended in syrup.
pub spec fn is_stuck(before: Tray, after: Tray, bottle: Int) -> Bool {
  cell = after.bottles[bottle].cell
  cell != before.bottles[bottle].cell and after.syrup.has(cell)
}

// The rim, a glass or a bottle is right in front of this square.
pub spec fn is_blocked(tray: Tray, cell: Cell, direction: Direction) -> Bool {
  faces_wall(tray.floor, cell, direction)
    or any other in tray.bottles { is_next(cell, other.cell, direction) }
}

pub spec fn faces_wall(floor: Floor, cell: Cell, direction: Direction) -> Bool {
  faces_rim = match direction {
    :up => cell.row == 0
    :right => cell.column == floor.columns - 1
    :down => cell.row == floor.rows - 1
    :left => cell.column == 0
  }

  faces_rim or any glass in floor.glasses { is_next(cell, glass, direction) }
}

pub spec fn is_clear_run(floor: Floor, from: Cell, to: Cell, direction: Direction) -> Bool {
  are_in_line(from, to, direction)
    and gap(from, to, direction) >= 0
    and every glass in floor.glasses { not is_between(from, to, direction, glass) }
}

pub spec fn is_next(from: Cell, to: Cell, direction: Direction) -> Bool {
  are_in_line(from, to, direction) and gap(from, to, direction) == 1
}

pub spec fn is_ahead(from: Cell, to: Cell, direction: Direction) -> Bool {
  are_in_line(from, to, direction) and gap(from, to, direction) > 0
}

// Neither end counts.
pub spec fn is_between(from: Cell, to: Cell, direction: Direction, cell: Cell) -> Bool {
  are_in_line(from, cell, direction) and 0 < gap(from, cell, direction) < gap(from, to, direction)
}

// Whether two squares share the row or the column that runs this way.
pub spec fn are_in_line(a: Cell, b: Cell, direction: Direction) -> Bool {
  if direction is :left | :right { a.row == b.row } else { a.column == b.column }
}

// How many squares further along `to` lies than `from`.
pub spec fn gap(from: Cell, to: Cell, direction: Direction) -> Int {
  match direction {
    :up => from.row - to.row
    :right => to.column - from.column
    :down => to.row - from.row
    :left => from.column - to.column
  }
}

// Whether a square is `from`, or one of so many squares beyond it.
pub spec fn is_within(from: Cell, squares: Int, direction: Direction, cell: Cell) -> Bool {
  are_in_line(from, cell, direction) and 0 <= gap(from, cell, direction) <= squares
}
