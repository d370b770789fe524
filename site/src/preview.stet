// What a tilt would do, as far as the first eruption.
import ./rules/bottle { Bottle }
import ./rules/grid { Direction }
import ./rules/queue { Tag, are_true_tags, is_tagged, just_the_full_are_tagged, tags_after }
import ./rules/referee { is_full, tray_after }
import ./rules/tilt { slide_all }
import ./rules/tray { Tray }
import ./rules/turn { Turn, take_turn }

pub data Preview { direction: Direction, bottles: List<Bottle>, queue: List<Tag> }

pub fn Preview.of(tray: Tray, direction: Direction) -> Preview {
  claim result.bottles == turn_on(tray, direction).tilted.bottles
  claim are_true_tags(result.queue, turn_on(tray, direction).eruptions)
  claim every i, bottle in result.bottles { is_tagged(result.queue, i) == is_full(bottle) }

  var tilted = copy tray
  _ = slide_all(edit tilted, direction)

  // The eruptions aren't shown, but only they can tell each full bottle's place.
  eruptions = turn_on(tray, direction).eruptions
  spec end = tray_after(tilted, eruptions, eruptions.size)
  proof just_the_full_are_tagged(tilted, eruptions, end, 0)
  Preview { direction, bottles: tilted.bottles, queue: tags_after(eruptions, 0) }
}

fn turn_on(take tray: Tray, direction: Direction) -> Turn { take_turn(edit tray, direction) }
