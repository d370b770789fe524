// What to tell a player who asks for a hint.
import ./game { Game }
import ./rules/check { Finding, check }
import ./rules/grid { Direction }
import ./rules/limit { full_limit }
import ./rules/puzzle { Puzzle }
import ./rules/sight { is_in_sight, stays_in_sight }
import ./rules/turn { is_solution, replay, tray_after_tilts }
import ./rules/ways { cannot_be_served, is_too_tangled, takes_at_least }

// With `go_back`, there's certainly no way from here. With `out_of_sight`, the check gave up.
pub type Advice =
  | tilt(direction: Direction, remaining: Int)
  | go_back(tilts: Int)
  | out_of_sight(tilts: Int)

// A tangled position is slow to check, so a hint looks behind only this many in a row.
const most_tangled = 16

// The first tilt of a shortest way from here, or else the tilts to undo for there to be one in
// sight. It's none once the tray has been served.
pub fn advise(game: Game) -> Advice? {
  // A player who still has a tray to serve is never left without an answer.
  claim if result is none { game.tray.is_served() }

  // A tilt that's advised really begins a way to serve the tray, of the length that's promised.
  claim if result is some(:tilt(direction, remaining)) {
    any tilts: List<Direction> {
      is_solution(game.tray, tilts) and tilts.first() == some(direction) and tilts.size == remaining
    }
  }

  // No way is shorter than that, and none of up to eight tilts is ever missed.
  claim if result is some(:tilt(_, remaining)) { takes_at_least(game.tray, remaining) }
  claim if result is some(:out_of_sight(_)) { takes_at_least(game.tray, 9) }

  // It gives up only past the check's limit.
  claim if result is some(:out_of_sight(_)) { is_too_tangled(game.tray, full_limit) }

  // Nor does it give up on a player who does as it says.
  claim if result is some(:tilt(direction, remaining)) {
    tray_after_tilts(game.tray, [direction]) is some(next) and is_in_sight(next, remaining - 1)
  }

  // A player is never told that there's no way when there is one.
  claim if result is some(:go_back(_)) { cannot_be_served(game.tray) }

  // Undoing as many tilts as are advised leads to a tray that can be served.
  claim if result is some(:go_back(back) | :out_of_sight(back)) {
    0 <= back <= game.tilts.size and can_be_served_after(game, game.tilts.size - back)
  }

  match check(game.tray) {
    :way(tilts, _) => {
      first = try tilts.first()
      proof stays_in_sight(game.tray, tilts)
      :tilt(first, tilts.size)
    }
    :no_way => :go_back(game.tilts.size - last_in_sight(game))
    :too_tangled => :out_of_sight(game.tilts.size - last_in_sight(game))
  }
}

// A player who follows the hints from the start serves the tray in par.
pub fn follow_hints(puzzle: Puzzle) -> Game {
  proved require is_in_sight(puzzle.start, puzzle.par())
  claim result.puzzle == puzzle and result.outcome() == :served
  claim result.tilts.size == puzzle.par()

  var game = Game(puzzle)
  while advise(game) is some(:tilt(direction, _)) {
    invariant game.puzzle == puzzle and is_in_sight(game.tray, puzzle.par() - game.tilts.size)

    _ = game.tilt(direction)
  }

  game
}

// How many of the game's tilts can stand, for there to be a way that the check finds.
fn last_in_sight(game: Game) -> Int {
  claim 0 <= result <= game.tilts.size and can_be_served_after(game, result)

  // Every puzzle can be solved from its start, and a dead end stays dead. So halving finds where
  // this one began, which is quick however many tilts were kept.
  var alive = 0, unsure = 0, dead = game.tilts.size
  while dead - unsure > 1 {
    // The tray can be served after `alive` tilts, so it's always safe to go back that far.
    invariant 0 <= alive <= unsure <= dead <= game.tilts.size and can_be_served_after(game, alive)

    middle = (unsure + dead) / 2
    finding = check_after(game, middle)
    if finding is :way(_, _) { alive = middle }
    if finding is :no_way { dead = middle } else { unsure = middle }
  }

  // A tangle can clear again, so halving could miss a way that lies between two tangled positions.
  for made in reverse max(alive + 1, dead - most_tangled)..dead {
    if check_after(game, made) is :way(_, _) { return made }
  }

  alive
}

fn check_after(game: Game, made: Int) -> Finding {
  check(replay(copy game.puzzle.start, game.tilts[..made]))
}

spec fn can_be_served_after(game: Game, made: Int) -> Bool {
  tray_after_tilts(game.puzzle.start, game.tilts[..made]) is some(tray)
    and any tilts: List<Direction> { is_solution(tray, tilts) }
}
