// A tray as it comes from the cooler, with less fizz, and the puzzle that it makes if it has a par.
import ../order { Order }
import ../rules/bottle { Bottle }
import ../rules/check { check }
import ../rules/limit { full_limit }
import ../rules/puzzle { Puzzle }
import ../rules/sight { is_in_sight }
import ../rules/tray { Tray }
import ../rules/ways { cannot_be_served, is_too_tangled }

// As a Puzzle, it can be served with its order sealed.
pub type Iced { pub readonly ordinary: Order, pub readonly puzzle: Puzzle }
  claim is_on_ice(@ordinary.puzzle.start, @puzzle.start) and has_fizz(@ordinary.puzzle.start)
  claim is_in_sight(@puzzle.start, @puzzle.par())

// Each bottle that had fizz has one level less, and nothing else differs.
spec fn is_on_ice(ordinary: Tray, iced: Tray) -> Bool {
  iced.floor == ordinary.floor
    and iced.syrup == ordinary.syrup
    and iced.bottles.size == ordinary.bottles.size
    and every i, was in ordinary.bottles {
      iced.bottles[i] == if was.fizz == 0 { was } else { Bottle { ..was, fizz: was.fizz - 1 } }
    }
}

spec fn has_fizz(tray: Tray) -> Bool {
  any bottle in tray.bottles { bottle.fizz > 0 }
}

fn chilled(tray: Tray) -> Tray {
  claim is_on_ice(tray, result)

  bottles = tray.bottles.map(bottle => Bottle { ..bottle, fizz: max(bottle.fizz - 1, 0) })
  Tray.of(tray.floor, bottles, syrup: tray.syrup) else panic("no bottle has moved")
}

pub type Chilling = ready(Iced) | no_fizz | no_way | too_tangled

// A spare with less fizz may never blow where it's needed, so there isn't always a way.
pub fn chill(ordinary: Order) -> Chilling {
  claim (result == :no_fizz) == not has_fizz(ordinary.puzzle.start)
  claim if result is :ready(iced) { iced.ordinary == ordinary }

  // No tray that can be served on ice is turned away, unless it's past the check's limit.
  claim if result == :no_way { cannot_be_served(chilled(ordinary.puzzle.start)) }
  claim if result == :too_tangled { is_too_tangled(chilled(ordinary.puzzle.start), full_limit) }

  if ordinary.puzzle.start.bottles.all(bottle => bottle.fizz == 0) { return :no_fizz }
  start = chilled(ordinary.puzzle.start)
  match check(start) {
    :way(tilts, _) => {
      puzzle = Puzzle.of(start, tilts) else panic("the check's way is a solution")
      :ready(Iced { ordinary, puzzle })
    }
    :no_way => :no_way
    :too_tangled => :too_tangled
  }
}

pub fn Iced.order(self) -> Order {
  claim result.puzzle == @puzzle

  // Its score and its tilts are never filed with the ordinary tray's.
  claim result.id != @ordinary.id

  Order {
    id: "{@ordinary.id}, on ice",
    title: "{@ordinary.title}, on ice",
    heading: @ordinary.heading,
    tip: "Straight from the cooler: every bottle that had fizz has one less.",
    puzzle: @puzzle,
  }
}
