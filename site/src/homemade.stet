// The verdict on a tray that a player has made, and the puzzle that it becomes if it has a par.
import ./order { Order }
import ./rules/check { check }
import ./rules/code
import ./rules/layout { Layout }
import ./rules/limit { Limit, full_limit }
import ./rules/puzzle { Puzzle }
import ./rules/sight { is_in_sight }
import ./rules/ways { cannot_be_served, has_sealed_way, is_too_tangled, takes_at_least }

// Only one of these can be played or shared. As a Puzzle, it can be served with its order sealed.
pub type Homemade { pub readonly layout: Layout, pub readonly puzzle: Puzzle }
  claim @puzzle.start == @layout.tray and not @puzzle.start.is_served()
  claim is_in_sight(@puzzle.start, @puzzle.par())

pub type Verdict =
  | no_order
  | served
  | par(made: Homemade, needs_eruption: Bool)
  | no_way
  | too_tangled

pub fn judge(layout: Layout, limit: Limit = full_limit) -> Verdict {
  spec tray = layout.tray
  claim (result == :no_order) == every bottle in tray.bottles { bottle.coaster is none }
  claim (result is :no_order | :served) == tray.is_served()
  claim if result is :par(made, needs_eruption) {
    made.layout == layout and needs_eruption != has_sealed_way(tray, made.puzzle.par())
  }

  claim if result == :no_way { cannot_be_served(tray) }
  claim if result == :too_tangled { takes_at_least(tray, limit.tilts + 1) }
  claim if result == :too_tangled { is_too_tangled(tray, limit) }

  if not layout.tray.bottles.any(bottle => bottle.is_ordered()) { return :no_order }
  if layout.tray.is_served() { return :served }
  match check(layout.tray, limit: limit) {
    :way(tilts, needs_eruption) => {
      puzzle = Puzzle.of(layout.tray, tilts) else panic("the check's way is a solution")
      :par(Homemade { layout, puzzle }, needs_eruption)
    }
    :no_way => :no_way
    :too_tangled => :too_tangled
  }
}

pub fn Homemade.of(layout: Layout) -> Homemade? {
  claim if result is some(made) { made.layout == layout }

  // No tray that takes from one to eight tilts is ever turned away.
  claim if result is none { layout.tray.is_served() or takes_at_least(layout.tray, 9) }

  // Nor is a longer one, unless it's past the check's limit.
  claim if result is none {
    layout.tray.is_served()
      or cannot_be_served(layout.tray)
      or is_too_tangled(layout.tray, full_limit)
  }

  :par(made, _) = judge(layout) else return none
  made
}

// A homemade tray is known by its exact layout.
pub fn Homemade.id(self) -> Text { code.of(@layout) }

pub fn Homemade.order(self) -> Order {
  claim result.puzzle == @puzzle

  Order {
    id: @id(),
    title: "Homemade tray",
    heading: "Set by a player",
    tip: "The kitchen has checked this tray. It can be served, and par can't be beaten.",
    puzzle: @puzzle,
  }
}
