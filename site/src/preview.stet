// What a tilt would do, as far as the first eruption.
import ./rules/bottle { Bottle }
import ./rules/grid { Direction }
import ./rules/tilt { slide_all }
import ./rules/tray { Tray }

pub data Preview { direction: Direction, bottles: List<Bottle>, queue: List<Int> }

pub fn Preview.of(take tray: Tray, direction: Direction) -> Preview {
  _ = slide_all(edit tray, direction)
  Preview { direction, bottles: tray.bottles, queue: tray.full_bottles() }
}
