// The tray that's being played, and what the player can do to it.
import ./game { Game }
import ./menu
import ./rules/grid { Direction }

pub var order = menu.orders[0]
pub var game = Game(menu.orders[0].puzzle)

pub fn tilt(direction: Direction) { _ = @game.tilt(direction) }
