import json { Json }

// What's saved between visits: the fewest tilts for each tray by its title or its code, and the
// last one opened.
pub data Scores { best: Map<Text, Int> = Map(), last_opened: Text = "" }
Scores is Json

pub fn Scores.record(edit self, title: Str, tilts: Int) {
  claim @best.get(title) == some(min(tilts, (old @best).get(title) else tilts))

  // Playing a tray again can never lose or worsen any score.
  claim every other, best in old @best { @best.get(other) is some(now) and now <= best }

  // Nor does it earn stars for any other tray.
  claim every other: Text { other == title or @best.get(other) == (old @best).get(other) }

  @best[title] = min(tilts, @best.get(title) else tilts)
}
