import json { Json }

// What's saved between visits: the fewest tilts for each tray by its id, and the id of the last one
// that was chosen from the menu.
pub data Scores { best: Map<Text, Int> = Map(), last_opened: Text = "" }
Scores is Json

pub fn Scores.record(edit self, id: Str, tilts: Int) {
  claim @best.get(id) == some(min(tilts, (old @best).get(id) else tilts))

  // Playing a tray again can never lose or worsen any score.
  claim every other, best in old @best { @best.get(other) is some(now) and now <= best }

  // Nor does it earn stars for any other tray.
  claim every other: Text { other == id or @best.get(other) == (old @best).get(other) }

  @best[id] = min(tilts, @best.get(id) else tilts)
}
