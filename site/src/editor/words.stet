// The sentences that the editor says.
import ../homemade { Verdict }
import ../rules/change { Thing, things_at }
import ../rules/grid { Cell }
import ../rules/layout { Layout }

pub const checking = "Checking…"
pub const undone = "Undone."
pub const redone = "Redone."

pub fn of_prompt(held: Thing?) -> Text {
  thing = held else return "Choose a square, or drag what's on one."
  "Choose a square for {of_thing(thing)}."
}

pub fn of_no_such_bottle(index: Int) -> Text { "There's no bottle {index + 1}." }

pub fn of_no_bottle_at(cell: Cell) -> Text { "There's no bottle at {cell.name()}." }

pub fn of_nothing_at(cell: Cell) -> Text { "There's nothing at {cell.name()}." }

pub fn of_thing(thing: Thing) -> Text {
  match thing {
    :bottle(i) => "bottle {i + 1}"
    :coaster(i) => "coaster {i + 1}"
    :glass(_) => "glass"
    :syrup(_) => "syrup"
  }
}

pub fn of_square(layout: Layout, cell: Cell) -> Text {
  var parts: List<Text> = [cell.name()]
  for thing in things_at(layout, cell) {
    parts.push(of_thing(thing))
    if thing is :bottle(i) {
      bottle = layout.tray.bottles[i]
      parts.push("cap {bottle.cap.name}, fizz {bottle.fizz}")
    }
  }

  parts.join(", ")
}

pub fn of_verdict(verdict: Verdict) -> Text {
  match verdict {
    :no_order => "Give a bottle a coaster."
    :served => "It's served already."
    :par(made, true) => "Par {made.puzzle.par()}."
    :par(made, false) => "Par {made.puzzle.par()}. It needs no eruption."
    :no_way => "It can't be served."
    :too_tangled => "It's too tangled to check."
  }
}
