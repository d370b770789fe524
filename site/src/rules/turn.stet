// A turn is one tilt and all that follows from it.
import ./eruption { Eruption, are_all_different, are_emptied, are_same_bottles, settle }
import ./grid { Direction }
import ./slide { Slide }
import ./tilt { slide_all }
import ./tray { Tray }

pub data Turn { direction: Direction, slides: List<Slide>, eruptions: List<Eruption> }

pub fn take_turn(edit tray: Tray, direction: Direction) -> Turn {
  claim terminates
  claim tray.floor == old tray.floor and are_same_bottles(old tray.bottles, tray.bottles)
  claim every bottle in tray.bottles { not bottle.is_full() }
  claim are_emptied(old tray.bottles, tray.bottles, result.eruptions)
  claim are_all_different(result.eruptions)

  // However many turns go by, a bottle that has erupted can't be sealed again.
  claim every i, before in old tray.bottles { before.is_sealed or not tray.bottles[i].is_sealed }

  slides = slide_all(edit tray, direction)
  Turn { direction, slides, eruptions: settle(edit tray) }
}

// Whether every bottle was already resting on that side, so that nothing happened.
pub fn Turn.is_idle(self) -> Bool {
  @slides.all(slide => slide.squares == 0) and @eruptions.is_empty()
}

// The tray as it stands after a series of tilts.
pub fn replay(take tray: Tray, tilts: [Direction]) -> Tray {
  for direction in tilts { _ = take_turn(edit tray, direction) }
  tray
}

// Whether these tilts end with every ordered bottle sealed and on its coaster.
pub fn solves(start: Tray, tilts: [Direction]) -> Bool { replay(start, tilts).is_served() }
