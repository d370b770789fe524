import ../rules/helpers { tray_of }
import ../rules/turn { take_turn }

test "a sliding bottle has gone a quarter of the way at half time, and ends on its square" {
  before = tray_of("1>0 . . . .")
  var tray = copy before
  playback = Playback.of(before, take_turn(edit tray, :right))
  move = playback.moves[0]
  for (time, x) in [(0.0, 50.0), ((move.start + move.end) / 2.0, 150.0), (move.end + 1.0, 450.0)] {
    at = place_of(playback, 0, playback.bottles_at(time)[0], time)
    expect at.x.is_near(x, 0.01) and at.y == 50.0
  }
}
