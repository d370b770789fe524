// Once a tilt's slides are over, full bottles erupt one at a time.
import ./bottle { Bottle }
import ./grid { opposite }
import ./slide { Slide }
import ./tray { Tray }

pub data Eruption {
  waiting: List<Int>,  // The other bottles that were full at that moment.
  shot: Slide,
  rams: List<Slide>,  // The bottle that the shot hit, then the one that it hit, and so on.
}

// Erupts bottles until none is full, including any that an eruption fills.
pub fn settle(edit tray: Tray) -> List<Eruption> {
  claim terminates
  claim tray.floor == old tray.floor and are_same_bottles(old tray.bottles, tray.bottles)
  claim every bottle in tray.bottles { not bottle.is_full() }
  claim if old tray.bottles.all(bottle => not bottle.is_full()) { tray == old tray }

  // No bottle erupts twice: it has to be sealed beforehand, and it's empty for good afterward.
  claim are_all_different(result)
  claim are_emptied(old tray.bottles, tray.bottles, result)

  spec start = tray
  var eruptions = List<Eruption>()
  loop {
    decreases tray.bottles.count(bottle => bottle.is_sealed)
    invariant are_emptied(start.bottles, tray.bottles, eruptions)

    eruption = erupt_next(edit tray) else return eruptions
    eruptions.push(eruption)
  }
}

// Of the full bottles, the one with the lowest number blows its cap and shoots backward.
fn erupt_next(edit tray: Tray) -> Eruption? {
  claim terminates
  claim tray.floor == old tray.floor and are_same_bottles(old tray.bottles, tray.bottles)
  claim if result is some(eruption) {
    first = eruption.shot.bottle
    0 <= first < tray.bottles.size
      and (old tray).bottles[first].is_full()
      and eruption.shot.direction == opposite(tray.bottles[first].cap)
      and every i, before in old tray.bottles {
        (i >= first or not before.is_full())
          and tray.bottles[i].is_sealed == (before.is_sealed and i != first)
      }
  } else {
    tray == old tray and every bottle in tray.bottles { not bottle.is_full() }
  }

  queue = tray.full_bottles()
  first = try queue.first()
  tray.uncap(first)
  shot = tray.push(first, opposite(tray.bottles[first].cap), :jet)
  tray.spill(shot)
  Eruption { waiting: queue[1..], shot, rams: pass_on(edit tray, shot) }
}

// A rammed bottle slides off in the same direction, and rams whichever bottle it meets in turn.
fn pass_on(edit tray: Tray, shot: Slide) -> List<Slide> {
  proved require if shot.victim() is some(victim) { 0 <= victim < tray.bottles.size }
  claim terminates
  claim tray.floor == old tray.floor and are_same_bottles(old tray.bottles, tray.bottles)
  claim every i, before in old tray.bottles { tray.bottles[i].is_sealed == before.is_sealed }

  var rams = List<Slide>()
  var victim = shot.victim() else return rams
  loop {
    decreases tray.floor.room(tray.bottles[victim].cell, shot.direction)

    ram = tray.push(victim, shot.direction, :ram)
    rams.push(ram)
    victim = ram.victim() else return rams
  }
}

// No bottle has come or gone, turned round, or changed its coaster.
pub spec fn are_same_bottles(before: [Bottle], after: [Bottle]) -> Bool {
  after.size == before.size and every i, bottle in before {
    after[i].cap == bottle.cap and after[i].coaster == bottle.coaster
  }
}

// The bottles that erupted were sealed and are now empty, and no other bottle's cap has changed.
pub spec fn are_emptied(before: [Bottle], after: [Bottle], eruptions: [Eruption]) -> Bool {
  every i, bottle in before {
    if eruptions.any(eruption => eruption.shot.bottle == i) {
      bottle.is_sealed and not after[i].is_sealed
    } else {
      after[i].is_sealed == bottle.is_sealed
    }
  }
}

pub spec fn are_all_different(eruptions: [Eruption]) -> Bool {
  every a in 0..eruptions.size {
    every b in 0..a { eruptions[a].shot.bottle != eruptions[b].shot.bottle }
  }
}
