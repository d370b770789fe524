// The sounds of a turn, and when each is heard.
import ./playback { Playback }

// A clink has the fizz of the bottle that made it, so its pitch can rise with the danger.
pub type Cue = clink(fizz: Int) | squelch | hiss | pop | bell

// The cues after `from`, up to and including `to`.
pub fn cues_between(playback: Playback, from: F64, to: F64) -> List<Cue> {
  var timed = List<(F64, Cue)>()
  for move in playback.moves {
    slide = move.slide
    if slide.stop == :syrup {
      timed.push((move.end, :squelch))
    } else if slide.is_crash() or slide.victim() is not none {
      timed.push((move.end, :clink(playback.bottles_at(move.end)[slide.bottle].fizz)))
    }
  }

  for blast in playback.blasts { timed += [(blast.lit, :hiss), (blast.shot.start, :pop)] }
  is_served =
    playback.bottles_at(playback.duration).all(it => it.is_parked() or not it.is_ordered())
  if is_served { timed.push((playback.duration, :bell)) }
  timed.filter(it => from < it.0 <= to).sorted_by(it => it.0).map(it => it.1)
}
