// The tray that's being played, and what the player can do to it.
import ./game { Game }
import ./menu
import ./playback { Playback }
import ./rules/grid { Direction }
import ./show

pub var order = menu.orders[0]
pub var game = Game(menu.orders[0].puzzle)

pub fn tilt(direction: Direction) {
  before = copy @game
  turn = @game.tilt(direction) else return
  show.start(Playback.of(before.tray, turn))
}
