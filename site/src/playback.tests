import ./rules/helpers { crowded_tray, tray_of }
import ./rules/turn { take_turn }

fn playback_of(rows: Str, direction: Direction) -> Playback {
  before = tray_of(rows)
  var tray = copy before
  Playback.of(before, take_turn(edit tray, direction))
}

// Each tag that's showing, as its bottle's index and its place.
fn tags_at(playback: Playback, time: F64) -> List<(Int, Int)> {
  playback.queue_at(time).map(tag => (tag.bottle, tag.place))
}

test "a playback starts as the tray was, and ends as the rules left it" (
  seed: u32,
  tilts: List<Direction>,
) {
  var tray = crowded_tray(seed)
  for direction in tilts {
    before = copy tray
    playback = Playback.of(before, take_turn(edit tray, direction))
    expect playback.bottles_at(0.0) == before.bottles and playback.syrup_at(0.0) == before.syrup
    expect playback.bottles_at(playback.duration) == tray.bottles
    expect playback.syrup_at(playback.duration) == tray.syrup
  }
}

test "the queue that's shown is the full bottles, lowest first" (
  seed: u32,
  tilts: List<Direction>,
) {
  var tray = crowded_tray(seed)
  for direction in tilts {
    before = copy tray
    playback = Playback.of(before, take_turn(edit tray, direction))
    for blast in playback.blasts {
      bottles = playback.bottles_at(blast.lit)
      full = List.filled_by(bottles.size, i => i).filter(i => bottles[i].fizz == 5)
      expect playback.queue_at(blast.lit).map(tag => tag.bottle) == full
    }
  }
}

test "a tag's place is the one at which its bottle really erupts" (
  seed: u32,
  tilts: List<Direction>,
) {
  var tray = crowded_tray(seed)
  for direction in tilts {
    before = copy tray
    turn = take_turn(edit tray, direction)
    playback = Playback.of(before, turn)
    for blast in playback.blasts {
      for tag in playback.queue_at(blast.lit) + playback.queue_at(blast.shot.start) {
        expect turn.eruptions[tag.place - 1].shot.bottle == tag.bottle
      }
    }
  }
}

test "the signs over a bottle add up to the fizz that it gains" (
  seed: u32,
  tilts: List<Direction>,
) {
  var tray = crowded_tray(seed)
  for direction in tilts {
    before = copy tray
    playback = Playback.of(before, take_turn(edit tray, direction))
    signs = List.filled_by(playback.moves.size, k => k).flat_map(k => playback.gainers(k))
    for i, was in before.bottles {
      // A bottle that erupted in this turn had first reached five.
      reached = if was.is_sealed and not tray.bottles[i].is_sealed {
        5
      } else {
        tray.bottles[i].fizz
      }

      expect signs.count(bottle => bottle == i) == reached - was.fizz
    }
  }
}

test "fizz shows only once the bottle has arrived" {
  playback = playback_of("1>0 . . . .", :right)
  expect playback.bottles_at(0.4)[0].fizz == 0 and playback.bottles_at(0.5)[0].fizz == 1
}

test "a bottle with room for one more level gets one sign, though it's knocked twice at once" {
  playback = playback_of("1>0 2>4 .", :right)
  expect playback.gainers(0) + playback.gainers(1) == [1, 0]
}

test "places in the queue count on through the turn" {
  playback = playback_of("2^4 . / 1^4 .", :right)
  expect playback.blasts.map(blast => tags_at(playback, blast.lit)) == [[(0, 1), (1, 2)], [(1, 2)]]
  expect tags_at(playback, playback.blasts[0].shot.start) == [(1, 2)]
  expect playback.queue_at(playback.duration).is_empty()
}

test "a waiting bottle's tag leaves room for one that a ram will put ahead of it" {
  playback = playback_of("1^2 . 2>4 . / . 3^4 . .", :right)
  expect playback.blasts.map(blast => tags_at(playback, blast.lit))
    == [[(1, 1), (2, 3)], [(0, 2), (2, 3)], [(2, 3)]]
}
