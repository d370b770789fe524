// The record of one bottle's run across the tray, and the rule for who takes a knock from it.
import ./grid { Cell, Direction }

// What set a bottle moving: a tilt, its own eruption, or a blow from another bottle.
pub type Force = gravity | jet | ram

pub type Stop = rim | glass | bottle(Int) | syrup

pub data Slide {
  bottle: Int,
  force: Force,
  direction: Direction,
  from: Cell,
  squares: Int,
  stop: Stop,
}

pub fn Slide.to(self) -> Cell { @from.moved(@direction, squares: @squares) }

// The bottle that slid takes a knock if it got going and then met something hard.
pub fn Slide.is_crash(self) -> Bool { @squares > 0 and @stop != :syrup }

// The bottle that it hit. Leaning on a neighbor is no hit, but a blast passes straight through.
pub fn Slide.victim(self) -> Int? {
  :bottle(other) = @stop else return none
  if @squares > 0 or @force != :gravity { other } else { none }
}

pub fn Slide.knocks(self, bottle: Int) -> Bool {
  (bottle == @bottle and @is_crash()) or @victim() == some(bottle)
}
