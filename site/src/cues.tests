import ./menu
import ./rules/grid { Direction }
import ./rules/turn { take_turn }

test "each thing that happens is heard once, however the frames fall" {
  var tray = copy menu.orders[1].puzzle.start, heard = List<Cue>()
  for direction in [Direction.right, Direction.left] {
    before = copy tray
    playback = Playback.of(before, take_turn(edit tray, direction))
    for frame in 0..300 {
      heard += cues_between(playback, F64(frame) / 60.0, F64(frame + 1) / 60.0)
    }
  }

  expect heard == [:clink(3), :clink(5), :hiss, :pop, :clink(0), :squelch, :clink(0), :bell]
}

test "a served tray that's only being shown again is silent" {
  puzzle = menu.orders[0].puzzle
  var tray = copy puzzle.start
  for direction in puzzle.solution { _ = take_turn(edit tray, direction) }
  expect cues_between(Playback { before: tray }, 0.0, 5.0).is_empty()
}
