// The sentences that the game says. The editor has its own, in editor/words.stet.
import ./advice { Advice }
import ./flavor { flavor_of }
import ./game { Game }
import ./rules/bottle { Bottle, full }
import ./rules/grid { Direction }
import ./rules/tray { Tray }
import ./rules/turn { Turn }

pub const how_to_tilt = "Drag the tray and let go to tilt it, or use the arrows."
pub const no_such_tray = "There's no such tray."
pub const welcome_back = "Back where you left off."
pub const undone = "Undone."
pub const redone = "Redone."
pub const restarted = "Here's a fresh tray."
pub const looking = "Looking for a way…"
pub const link_copied = "Link copied."

pub fn of_turn(turn: Turn) -> Text {
  erupted = turn.eruptions.map(eruption => "{eruption.shot.bottle + 1}")
  if not erupted.is_empty() {
    return "Tilted {turn.direction.name}. Bottle {erupted.join(" erupted, then ")} erupted."
  }

  crashes = turn.slides.count(slide => slide.is_crash())
  if crashes == 0 { return "Tilted {turn.direction.name}, without a knock." }
  "Tilted {turn.direction.name}, with {crashes.with_noun("collision", "collisions")}."
}

pub fn of_idle_tilt(direction: Direction) -> Text {
  "Nothing can slide {direction.name}, so that tilt wasn't counted."
}

pub fn of_advice(advice: Advice) -> Text {
  match advice {
    :tilt(direction, left) => "Tilt {direction.name}. It takes {of_tilts(left)} from here."
    :go_back(tilts) => "There's no way to serve it from here. Undo {of_tilts(tilts)}."
    :out_of_sight(tilts) => "I can't see a way from here. Undo {of_tilts(tilts)}."
  }
}

fn of_tilts(count: Int) -> Text { count.with_noun("tilt", "tilts") }

pub fn of_win(game: Game) -> Text {
  over = game.tilts.size - game.puzzle.par()
  verdict = if over <= 0 { "That can't be beaten." } else { "That's {over} over par." }
  "Served in {of_tilts(game.tilts.size)}. {verdict}"
}

pub fn of_loss(game: Game) -> Text {
  var lost = List<Text>()
  for i, bottle in game.tray.bottles {
    if bottle.is_ordered() and not bottle.is_sealed {
      lost.push(flavor_of(i, game.tray.bottles).name)
    }
  }

  "The {lost.join(" and the ")} erupted, and the order has to arrive sealed."
}

pub fn of_fizz(bottle: Bottle) -> Text {
  if bottle.is_sealed { "fizz {bottle.fizz}/{full}" } else { "empty" }
}

// The canvas in words, for someone who can't see it.
pub fn of_tray(tray: Tray) -> Text {
  var parts: List<Text> = ["A tray of {tray.floor.columns} columns and {tray.floor.rows} rows"]
  for i, bottle in tray.bottles {
    goal = bottle.coaster.map(cell => ", coaster at {cell.name()}") else ""
    parts.push("Bottle {i + 1} at {bottle.cell.name()}, cap {bottle.cap.name}{goal}")
  }

  for (name, cells) in [("Glasses", tray.floor.glasses), ("Syrup", tray.syrup)] {
    if not cells.is_empty() {
      parts.push("{name} at {cells.map(it => it.name()).join(", ")}")
    }
  }

  parts.join(". ") + "."
}
