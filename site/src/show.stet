// What's on the screen, which lags behind the game while a turn plays out.
import ./cues { cues_between }
import ./menu
import ./playback { Playback }
import ./rules/tray { Tray }
import ./sound

// Foam goes on settling for this many seconds after the last bottle has stopped.
const afterglow = 2.5

pub var playback = Playback { before: menu.orders[0].puzzle.start }
pub var time = 0.0

pub live bottles = @playback.bottles_at(@time)
pub live is_settled = @time >= @playback.duration

// Cuts short whatever was playing.
pub action start(next: Playback) {
  restart if running

  @playback = next
  @time = 0.0
  var last_frame = await Window.next_frame()
  while @time < @playback.duration + afterglow {
    now = await Window.next_frame()

    // A hidden tab gets no frames, and picks up where it left off.
    later = @time + min(now - last_frame, 250.0) / 1000.0
    for cue in cues_between(@playback, @time, later) { sound.play(cue) }
    @time = later
    last_frame = now
  }
}

pub fn hold(tray: Tray) { start(Playback { before: tray }) }
