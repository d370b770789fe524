// Once a tilt's slides are over, full bottles erupt one at a time.
import ./bottle { Bottle }
import ./grid { opposite }
import ./referee {
  are_lawful_eruptions, has_crashed, has_slid_on, has_taken, is_ahead, is_among, is_hit_by_ram,
  is_lawful_eruption, is_next,
}
import ./slide { Slide }
import ./tray { Tray }

pub data Eruption {
  waiting: List<Int>,  // The other bottles that were full at that moment.
  shot: Slide,
  rams: List<Slide>,           // The bottle that the shot hit, then the one that it hit, and so on.
  aftermath: ProofOnly<Tray>,  // The tray once these have all stopped.
}

// Erupts bottles until none is full, including any that an eruption fills.
pub fn settle(edit tray: Tray) -> List<Eruption> {
  claim terminates
  claim are_lawful_eruptions(old tray, result, tray)
  claim tray.floor == old tray.floor and are_same_bottles(old tray.bottles, tray.bottles)
  claim every bottle in tray.bottles { not bottle.is_full() }
  claim if old tray.bottles.all(bottle => not bottle.is_full()) { tray == old tray }

  // No bottle erupts twice: it has to be sealed beforehand, and it's empty for good afterward.
  claim are_all_different(result)
  claim are_emptied(old tray.bottles, tray.bottles, result)

  spec start = tray
  var eruptions = List<Eruption>()
  loop {
    decreases tray.bottles.count(bottle => bottle.is_sealed)
    invariant are_emptied(start.bottles, tray.bottles, eruptions)

    // The tray is always as the latest eruption left it, which links each one to the next.
    invariant are_lawful_eruptions(start, eruptions, tray)

    eruption = erupt_next(edit tray) else return eruptions
    eruptions.push(eruption)
  }
}

// Of the full bottles, the one with the lowest number blows its cap and shoots backward.
fn erupt_next(edit tray: Tray) -> Eruption? {
  claim terminates
  claim tray.floor == old tray.floor and are_same_bottles(old tray.bottles, tray.bottles)
  claim if result is some(eruption) {
    first = eruption.shot.bottle
    0 <= first < tray.bottles.size
      and (old tray).bottles[first].is_full()
      and eruption.shot.direction == opposite(tray.bottles[first].cap)
      and every i, before in old tray.bottles {
        (i >= first or not before.is_full())
          and tray.bottles[i].is_sealed == (before.is_sealed and i != first)
      }
  } else {
    tray == old tray and every bottle in tray.bottles { not bottle.is_full() }
  }

  claim if result is some(eruption) {
    eruption.aftermath == tray and is_lawful_eruption(old tray, eruption, tray)
  }

  queue = tray.full_bottles()
  first = try queue.first()
  tray.uncap(first)
  shot = tray.push(first, opposite(tray.bottles[first].cap), :jet)
  tray.spill(shot)
  rams = pass_on(edit tray, shot)
  Eruption { waiting: queue[1..], shot, rams, aftermath: proof_only(tray) }
}

// A rammed bottle slides off in the same direction, and rams whichever bottle it meets in turn.
fn pass_on(edit tray: Tray, shot: Slide) -> List<Slide> {
  proved require if shot.victim() is some(victim) {
    0 <= victim < tray.bottles.size
      and is_next(shot.to(), tray.bottles[victim].cell, shot.direction)
  }

  claim terminates
  claim tray.floor == old tray.floor and are_same_bottles(old tray.bottles, tray.bottles)
  claim every i, before in old tray.bottles { tray.bottles[i].is_sealed == before.is_sealed }
  claim tray.syrup == old tray.syrup

  // Just the bottles that the blow reaches are rammed, and only their collisions add fizz.
  claim every i in 0..tray.bottles.size {
    is_accounted_for(old tray, shot, result, tray, i)
      and is_among(result, i) == is_reached(old tray, shot, result, tray, i)
  }

  spec start = tray
  var rams = List<Slide>()
  var victim = shot.victim() else return rams
  loop {
    decreases tray.floor.room(tray.bottles[victim].cell, shot.direction)
    invariant every i in 0..tray.bottles.size { is_accounted_for(start, shot, rams, tray, i) }
    invariant every i in 0..tray.bottles.size {
      (is_among(rams, i) or i == victim) == is_reached(start, shot, rams, tray, i)
    }

    // The blow only travels forward, so no bottle is rammed twice.
    invariant is_ahead(shot.to(), tray.bottles[victim].cell, shot.direction)
    invariant every i, bottle in tray.bottles {
      if is_among(rams, i) {
        is_ahead(bottle.cell, tray.bottles[victim].cell, shot.direction)
      }
    }

    ram = tray.push(victim, shot.direction, :ram)
    rams.push(ram)
    victim = ram.victim() else return rams
  }
}

// The shot has already knocked its own victim by the time that `before` shows.
spec fn is_accounted_for(
  before: Tray,
  shot: Slide,
  rams: [Slide],
  after: Tray,
  bottle: Int,
) -> Bool {
  (was, now) = (before.bottles[bottle], after.bottles[bottle])
  is_hit = is_hit_by_ram(before, rams, after, bottle, shot.direction)
  has_taken(was, now, Int(is_hit) + Int(has_crashed(before, after, bottle)))
    and if is_among(rams, bottle) {
      is_ahead(shot.to(), was.cell, shot.direction)
        and has_slid_on(before, after, bottle, shot.direction)
    } else {
      now.cell == was.cell
    }
}

spec fn is_reached(before: Tray, shot: Slide, rams: [Slide], after: Tray, bottle: Int) -> Bool {
  shot.victim() == some(bottle) or is_hit_by_ram(before, rams, after, bottle, shot.direction)
}

// No bottle has come or gone, turned round, or changed its coaster.
pub spec fn are_same_bottles(before: [Bottle], after: [Bottle]) -> Bool {
  after.size == before.size and every i, bottle in before {
    after[i].cap == bottle.cap and after[i].coaster == bottle.coaster
  }
}

// The bottles that erupted were sealed and are now empty, and no other bottle's cap has changed.
pub spec fn are_emptied(before: [Bottle], after: [Bottle], eruptions: [Eruption]) -> Bool {
  every i, bottle in before {
    if eruptions.any(eruption => eruption.shot.bottle == i) {
      bottle.is_sealed and not after[i].is_sealed
    } else {
      after[i].is_sealed == bottle.is_sealed
    }
  }
}

pub spec fn are_all_different(eruptions: [Eruption]) -> Bool {
  every a in 0..eruptions.size {
    every b in 0..a { eruptions[a].shot.bottle != eruptions[b].shot.bottle }
  }
}
