// What a tilt would do, as far as the first eruption.
import ./rules/bottle { Bottle }
import ./rules/eruption { settle }
import ./rules/grid { Direction }
import ./rules/queue { Tag, tags_after }
import ./rules/tilt { slide_all }
import ./rules/tray { Tray }

pub data Preview { direction: Direction, bottles: List<Bottle>, queue: List<Tag> }

pub fn Preview.of(take tray: Tray, direction: Direction) -> Preview {
  _ = slide_all(edit tray, direction)
  bottles = copy tray.bottles

  // The eruptions aren't shown, but only they can tell each full bottle's place.
  Preview { direction, bottles, queue: tags_after(settle(edit tray), 0) }
}
