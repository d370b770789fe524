// A tilt slides every bottle the same way.
import ./bottle { Bottle, full }
import ./grid { Direction }
import ./referee {
  are_all_blocked, faces_wall, gap, has_fizz_of_tilt, has_run, is_among, is_lawful_tilt, is_next,
  is_stuck, none_has_overtaken,
}
import ./slide { Slide }
import ./tray { Tray }

// The bottles all slide at one speed, so none can catch one that's still moving. Sliding them one
// at a time, from the low side of the tray to the high side, therefore gives the same result.
pub fn slide_all(edit tray: Tray, direction: Direction) -> List<Slide> {
  claim terminates
  claim is_lawful_tilt(old tray, tray, direction)
  claim tray.floor == old tray.floor and tray.syrup == old tray.syrup
  claim tray.bottles.size == old tray.bottles.size

  // Each bottle gains a level for each knock that it took, and nothing else changes but its place.
  claim every i, before in old tray.bottles {
    knocks = result.count(slide => slide.knocks(i))
    tray.bottles[i].fizz
      == if before.is_sealed { min(before.fizz + knocks, full) } else { before.fizz }
  }

  claim every i, before in old tray.bottles {
    tray.bottles[i] == Bottle { ..before, cell: tray.bottles[i].cell, fizz: tray.bottles[i].fizz }
  }

  // The slides that are reported are the ones that happened.
  claim every i in 0..tray.bottles.size { is_among(result, i) }
  claim every slide in result { slide.direction == direction }
  claim every slide in result { is_true_account(old tray, tray, slide) }

  // Nothing changes if no bottle has room to move.
  claim if are_all_blocked(old tray, direction) { tray == old tray }

  spec start = tray
  var slides = List<Slide>()
  order = low_side_first(tray, direction)
  for done, bottle in order {
    invariant every k in done..order.size {
      tray.bottles[order[k]].cell == start.bottles[order[k]].cell
    }

    invariant slides.size == done and every k, slide in slides {
      slide.bottle == order[k] and is_true_account(start, tray, slide)
    }

    invariant none_has_overtaken(start, tray, direction)
    invariant every i in 0..tray.bottles.size { has_run(start, tray, i, direction) }

    // What stopped a bottle has had its own turn, so it won't move away.
    invariant every k in 0..done {
      cell = tray.bottles[order[k]].cell
      is_stuck(start, tray, order[k])
        or faces_wall(tray.floor, cell, direction)
        or any l in 0..done { is_next(cell, tray.bottles[order[l]].cell, direction) }
    }

    // No bottle slides twice, so one that has run into another is still lying against it.
    invariant every i in 0..tray.bottles.size { has_fizz_of_tilt(start, tray, i, direction) }
    invariant if are_all_blocked(start, direction) { tray == start }

    slides.push(tray.push(bottle, direction, :gravity))
  }

  slides
}

fn low_side_first(tray: Tray, direction: Direction) -> List<Int> {
  claim result.size == tray.bottles.size
  claim every i in result { 0 <= i < tray.bottles.size }
  claim every a in 0..result.size {
    every b in 0..a { result[a] != result[b] }
  }

  claim every i in 0..tray.bottles.size { result.has(i) }
  claim every a in 0..result.size {
    every b in 0..a {
      gap(tray.bottles[result[a]].cell, tray.bottles[result[b]].cell, direction) >= 0
    }
  }

  var order = List.filled_by(tray.bottles.size, i => i)
  order.sort_by(i => -tray.bottles[i].cell.lead(direction))
  order
}

spec fn is_true_account(before: Tray, after: Tray, slide: Slide) -> Bool {
  0 <= slide.bottle < before.bottles.size
    and slide.force == :gravity
    and slide.from == before.bottles[slide.bottle].cell
    and slide.to() == after.bottles[slide.bottle].cell
}
