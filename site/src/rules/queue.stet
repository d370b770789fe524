// The tags that show when each full bottle will erupt.
import ./eruption { Eruption }
import ./referee { are_lawful_eruptions, is_full, tray_after }
import ./tray { Tray }

// `place` counts all of a turn's eruptions, from 1.
pub data Tag { bottle: Int, place: Int }

// A tag for each bottle that's full once `done` eruptions are over. The places skip a number where
// a ram is going to fill another bottle that goes first.
pub fn tags_after(eruptions: [Eruption], done: Size) -> List<Tag> {
  claim are_true_tags(result, eruptions)
  claim every bottle: Int {
    is_tagged(result, bottle) == any k in done..eruptions.size {
      eruptions[k].shot.bottle == bottle and (k == done or eruptions[done].waiting.has(bottle))
    }
  }

  var tags = List<Tag>()
  for k in done..eruptions.size {
    bottle = eruptions[k].shot.bottle
    if k == done or eruptions[done].waiting.has(bottle) { tags.push(Tag { bottle, place: k + 1 }) }
  }

  tags
}

// Each tagged bottle really erupts at the place on its tag.
pub spec fn are_true_tags(tags: [Tag], eruptions: [Eruption]) -> Bool {
  every tag in tags {
    1 <= tag.place <= eruptions.size and eruptions[tag.place - 1].shot.bottle == tag.bottle
  }
}

pub spec fn is_tagged(tags: [Tag], bottle: Int) -> Bool {
  any tag in tags { tag.bottle == bottle }
}

// At each point of a turn, every full bottle has a tag, and no other bottle does.
pub proof fn just_the_full_are_tagged(start: Tray, eruptions: [Eruption], end: Tray, done: Size) {
  require are_lawful_eruptions(start, eruptions, end) and done <= eruptions.size
  require every bottle in end.bottles { not is_full(bottle) }
  claim every i, bottle in tray_after(start, eruptions, done).bottles {
    is_tagged(tags_after(eruptions, done), i) == is_full(bottle)
  }

  full_bottles_erupt(start, eruptions, end, done)
}

// A full bottle stays full until it erupts, and none is left full at the end.
proof fn full_bottles_erupt(start: Tray, eruptions: [Eruption], end: Tray, done: Int) {
  require are_lawful_eruptions(start, eruptions, end) and 0 <= done <= eruptions.size
  require every bottle in end.bottles { not is_full(bottle) }
  decreases eruptions.size - done
  claim every i, bottle in tray_after(start, eruptions, done).bottles {
    if is_full(bottle) {
      any k in done..eruptions.size { eruptions[k].shot.bottle == i }
    }
  }

  if done < eruptions.size { full_bottles_erupt(start, eruptions, end, done + 1) }
}
