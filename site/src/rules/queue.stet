// The tags that show when each full bottle will erupt.
import ./eruption { Eruption }

// `place` counts all of a turn's eruptions, from 1.
pub data Tag { bottle: Int, place: Int }

// A tag for each bottle that's full once `done` eruptions are over. The places skip a number where
// a ram is going to fill another bottle that goes first.
pub fn tags_after(eruptions: [Eruption], done: Size) -> List<Tag> {
  var tags = List<Tag>()
  for k in done..eruptions.size {
    bottle = eruptions[k].shot.bottle
    if k == done or eruptions[done].waiting.has(bottle) { tags.push(Tag { bottle, place: k + 1 }) }
  }

  tags
}
