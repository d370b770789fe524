import ./menu
import ./playback { Playback }
import ./rules/helpers { crowded_tray, tray_of }
import ./rules/turn { replay, take_turn }

test "a preview has the new fizz and the queue, but no eruption" {
  preview = Preview.of(tray_of("3^4 . . / 1^0 . 2^4"), :right)
  expect preview.bottles.map(bottle => (bottle.cell.column, bottle.fizz))
    == [(1, 1), (2, 5), (2, 5)]
  expect preview.queue == [Tag { bottle: 1, place: 1 }, Tag { bottle: 2, place: 2 }]
}

test "on The Long Way Round, bottle 3 is tagged third, since bottle 2's ram fills bottle 1" {
  order = menu.orders.first_where(it => it.title == "The Long Way Round") else panic("it's gone")
  var tray = replay(copy order.puzzle.start, [:left])
  expect Preview.of(tray, :right).queue
    == [Tag { bottle: 1, place: 1 }, Tag { bottle: 2, place: 3 }]
  expect take_turn(edit tray, :right).eruptions.map(it => it.shot.bottle + 1) == [2, 1, 3]
}

test "a preview is what's seen once the tilt's slides are over" (
  seed: u32,
  tilts: List<Direction>,
) {
  var tray = crowded_tray(seed)
  for direction in tilts {
    before = copy tray
    preview = Preview.of(before, direction)
    playback = Playback.of(before, take_turn(edit tray, direction))
    expect preview.bottles == playback.bottles_at(playback.level_at)
    expect preview.queue == playback.queue_at(playback.level_at)
  }
}
