// A turn is one tilt and all that follows from it.
import ./eruption { Eruption, are_all_different, are_emptied, are_same_bottles, settle }
import ./grid { Direction }
import ./referee { is_at_rest, is_lawful_turn }
import ./slide { Slide }
import ./tilt { slide_all }
import ./tray { Tray }

pub data Turn {
  direction: Direction,
  slides: List<Slide>,
  tilted: ProofOnly<Tray>,  // The tray once the slides are over, before anything erupts.
  eruptions: List<Eruption>,
}

pub fn take_turn(edit tray: Tray, direction: Direction) -> Turn {
  claim terminates
  claim never panics
  claim is_lawful_turn(old tray, direction, result, tray)
  claim tray.floor == old tray.floor and are_same_bottles(old tray.bottles, tray.bottles)
  claim every bottle in tray.bottles { not bottle.is_full() }
  claim are_emptied(old tray.bottles, tray.bottles, result.eruptions)
  claim are_all_different(result.eruptions)

  // However many turns go by, a bottle that has erupted can't be sealed again.
  claim every i, before in old tray.bottles { before.is_sealed or not tray.bottles[i].is_sealed }

  // Leaning on the rim, a glass or each other does the bottles no harm.
  claim is_at_rest(old tray, direction) == (tray == old tray)

  // A turn is idle just when it has changed nothing.
  claim result.is_idle() == (tray == old tray)

  slides = slide_all(edit tray, direction)
  spec tilted = tray
  prove slides.all(slide => slide.squares == 0) == (tilted == old tray)
  eruptions = settle(edit tray)

  // A turn with an eruption in it has changed something, since a cap has come off.
  prove if eruptions.size > 0 {
    tray.bottles[eruptions[0].shot.bottle].is_sealed
      != (old tray).bottles[eruptions[0].shot.bottle].is_sealed
  }

  Turn { direction, slides, tilted: proof_only(tilted), eruptions }
}

// Whether every bottle was already resting on that side, so that nothing happened.
pub fn Turn.is_idle(self) -> Bool {
  @slides.all(slide => slide.squares == 0) and @eruptions.is_empty()
}

// The tray as it stands after a series of tilts.
pub fn replay(take tray: Tray, tilts: [Direction]) -> Tray {
  claim tray_after_tilts(old tray, tilts) == some(result)

  spec start = tray
  for done, direction in tilts {
    invariant tray_after_tilts(start, tilts[..done]) == some(tray)

    _ = take_turn(edit tray, direction)
  }

  tray
}

// The same for claims, in which it's none if a turn would never return.
pub spec fn tray_after_tilts(start: Tray, tilts: [Direction]) -> Tray? {
  claim if result is some(end) {
    end.floor == start.floor and are_same_bottles(start.bottles, end.bottles)
  }

  last = tilts.last() else return start
  turned(try tray_after_tilts(start, tilts[..tilts.size - 1]), last)
}

// The result is optional only so that a proof can tell whether the turn returned.
fn turned(take tray: Tray, direction: Direction) -> Tray? {
  _ = take_turn(edit tray, direction)
  tray
}

// Whether these tilts end with every ordered bottle sealed and on its coaster.
pub fn solves(start: Tray, tilts: [Direction]) -> Bool {
  claim result == is_solution(start, tilts)

  replay(start, tilts).is_served()
}

pub spec fn is_solution(start: Tray, tilts: [Direction]) -> Bool {
  tray_after_tilts(start, tilts) is some(end) and end.is_served()
}

// A solution never passes through a lost tray, since a lost tray stays lost.
pub proof fn solution_spoils_nothing(start: Tray, tilts: [Direction], done: Int) {
  require 0 <= done <= tilts.size
  require tray_after_tilts(start, tilts) is some(end) and not end.is_spoiled()
  claim tray_after_tilts(start, tilts[..done]) is some(tray) and not tray.is_spoiled()

  if done < tilts.size {
    solution_spoils_nothing(start, tilts[..tilts.size - 1], done)
  }
}
