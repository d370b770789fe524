// The sentences that tell the player what has happened.
import ./flavor { flavor_of }
import ./game { Game }
import ./homemade { Verdict }
import ./rules/bottle { Bottle, full }
import ./rules/change { Thing, things_at }
import ./rules/grid { Cell }
import ./rules/layout { Layout }
import ./rules/tray { Tray }
import ./rules/turn { Turn }

pub const how_to_tilt = "Drag the tray and let go to tilt it, or use the arrows."
pub const no_such_tray = "There's no such tray."

pub fn of_turn(turn: Turn) -> Text {
  erupted = turn.eruptions.map(eruption => "{eruption.shot.bottle + 1}")
  if not erupted.is_empty() {
    return "Tilted {turn.direction.name}. Bottle {erupted.join(" erupted, then ")} erupted."
  }

  crashes = turn.slides.count(slide => slide.is_crash())
  if crashes == 0 { return "Tilted {turn.direction.name}, without a knock." }
  "Tilted {turn.direction.name}, with {crashes.with_noun("collision", "collisions")}."
}

pub fn of_win(game: Game) -> Text {
  over = game.tilts.size - game.puzzle.par()
  verdict = if over <= 0 { "That can't be beaten." } else { "That's {over} over par." }
  "Served in {game.tilts.size.with_noun("tilt", "tilts")}. {verdict}"
}

pub fn of_loss(game: Game) -> Text {
  var lost = List<Text>()
  for i, bottle in game.tray.bottles {
    if bottle.is_ordered() and not bottle.is_sealed {
      lost.push(flavor_of(i, game.tray.bottles).name)
    }
  }

  "The {lost.join(" and the ")} erupted, and the order has to arrive sealed."
}

pub fn of_fizz(bottle: Bottle) -> Text {
  if bottle.is_sealed { "fizz {bottle.fizz}/{full}" } else { "empty" }
}

// The canvas in words, for someone who can't see it.
pub fn of_tray(tray: Tray) -> Text {
  var parts: List<Text> = ["A tray of {tray.floor.columns} columns and {tray.floor.rows} rows"]
  for i, bottle in tray.bottles {
    goal = bottle.coaster.map(cell => ", coaster at {cell.name()}") else ""
    parts.push("Bottle {i + 1} at {bottle.cell.name()}, cap {bottle.cap.name}{goal}")
  }

  for (name, cells) in [("Glasses", tray.floor.glasses), ("Syrup", tray.syrup)] {
    if not cells.is_empty() {
      parts.push("{name} at {cells.map(it => it.name()).join(", ")}")
    }
  }

  parts.join(". ") + "."
}

pub fn of_thing(thing: Thing) -> Text {
  match thing {
    :bottle(i) => "bottle {i + 1}"
    :coaster(i) => "coaster {i + 1}"
    :glass(_) => "glass"
    :syrup(_) => "syrup"
  }
}

pub fn of_square(layout: Layout, cell: Cell) -> Text {
  var parts: List<Text> = [cell.name()]
  for thing in things_at(layout, cell) {
    parts.push(of_thing(thing))
    if thing is :bottle(i) {
      bottle = layout.tray.bottles[i]
      parts.push("cap {bottle.cap.name}, fizz {bottle.fizz}")
    }
  }

  parts.join(", ")
}

pub fn of_verdict(verdict: Verdict) -> Text {
  match verdict {
    :no_order => "Give a bottle a coaster."
    :served => "It's served already."
    :par(made, true) => "Par {made.puzzle.par()}."
    :par(made, false) => "Par {made.puzzle.par()}. It needs no eruption."
    :no_way => "It can't be served."
    :too_tangled => "It's too tangled to check."
  }
}
