import ./rules/helpers { crowded_tray, tray_of }
import ./rules/turn { take_turn }

fn playback_of(rows: Str, direction: Direction) -> Playback {
  before = tray_of(rows)
  var tray = copy before
  Playback.of(before, take_turn(edit tray, direction))
}

test "a playback starts as the tray was, and ends as the rules left it" (
  seed: u32,
  tilts: List<Direction>,
) {
  var tray = crowded_tray(seed)
  for direction in tilts {
    before = copy tray
    playback = Playback.of(before, take_turn(edit tray, direction))
    expect playback.bottles_at(0.0) == before.bottles and playback.syrup_at(0.0) == before.syrup
    expect playback.bottles_at(playback.duration) == tray.bottles
    expect playback.syrup_at(playback.duration) == tray.syrup
  }
}

test "the queue that's shown is the full bottles, lowest first" (
  seed: u32,
  tilts: List<Direction>,
) {
  var tray = crowded_tray(seed)
  for direction in tilts {
    before = copy tray
    playback = Playback.of(before, take_turn(edit tray, direction))
    for blast in playback.blasts {
      bottles = playback.bottles_at(blast.lit)
      full = List.filled_by(bottles.size, i => i).filter(i => bottles[i].fizz == 5)
      expect playback.queue_at(blast.lit).map(place => place.0) == full
    }
  }
}

test "fizz shows only once the bottle has arrived" {
  playback = playback_of("1>0 . . . .", :right)
  expect playback.bottles_at(0.4)[0].fizz == 0 and playback.bottles_at(0.5)[0].fizz == 1
}

test "places in the queue count on through the turn" {
  playback = playback_of("2^4 . / 1^4 .", :right)
  expect playback.blasts.map(blast => playback.queue_at(blast.lit)) == [[(0, 1), (1, 2)], [(1, 2)]]
  expect playback.queue_at(playback.blasts[0].shot.start) == [(1, 2)]
  expect playback.queue_at(playback.duration).is_empty()
}
