// A turn laid out in time, so that it can be watched. The rules have already decided everything,
// and this only says when each thing is seen to happen. Times are in seconds from the tilt.
import ./rules/bottle { Bottle }
import ./rules/grid { Cell, Direction, in_reading_order }
import ./rules/queue { Tag, are_true_tags, tags_after }
import ./rules/slide { Slide }
import ./rules/tray { Tray }
import ./rules/turn { Turn }

// The tray leans for a moment before anything moves.
const lean_time = 0.08

// A full bottle rattles before it blows. It waits longer in a queue, so that the order can be read.
const fuse_time = 0.5
const queue_fuse_time = 0.85

pub data Move { slide: Slide, start: F64, end: F64 }

// One eruption. From `lit` until the shot starts, `queue` has the full bottles, with this one
// first.
pub data Blast { lit: F64, queue: List<Tag>, shot: Move }

pub data Playback {
  before: Tray,
  direction: Direction? = none,
  moves: List<Move> = [],
  blasts: List<Blast> = [],
  level_at: F64 = 0.0,  // When the tilt's own slides are over.
  duration: F64 = 0.0,
}

pub fn Playback.of(before: Tray, turn: Turn) -> Playback {
  // Each eruption is shown in its turn, with tags that are true.
  claim result.blasts.size == turn.eruptions.size and every k, blast in result.blasts {
    blast.shot.slide == turn.eruptions[k].shot
      and blast.queue == tags_after(turn.eruptions, k)
      and are_true_tags(blast.queue, turn.eruptions)
  }

  var moves = turn.slides.filter(slide => slide.squares > 0).map(slide => timed(slide, lean_time))
  level_at = moves.map(move => move.end).max() else 0.0
  var blasts = List<Blast>(), time = level_at
  for done, eruption in turn.eruptions {
    fuse = if eruption.waiting.is_empty() { fuse_time } else { queue_fuse_time }
    shot = timed(eruption.shot, time + fuse)
    blasts.push(Blast { lit: time, queue: tags_after(turn.eruptions, done), shot })
    moves.push(shot)
    time = shot.end
    for slide in eruption.rams {
      ram = timed(slide, time)
      moves.push(ram)
      time = ram.end
    }
  }

  Playback { before, direction: turn.direction, moves, blasts, level_at, duration: time + 0.15 }
}

// On a slope all bottles speed up alike, which keeps them from overlapping on the way.
fn timed(slide: Slide, start: F64) -> Move {
  squares = F64(slide.squares)
  seconds = if slide.force == :gravity { 0.19 * squares.sqrt() } else { 0.05 + 0.085 * squares }
  Move { slide, start, end: start + seconds }
}

// How many squares the bottle has covered.
pub fn Move.covered(self, time: F64) -> F64 {
  part = ((time - @start) / (@end - @start)).clamp(0.0, 1.0)
  F64(@slide.squares) * (if @slide.force == :gravity { part * part } else { part })
}

// The bottles as they seem at this time. One that's on the move keeps the square that it left.
pub fn Playback.bottles_at(self, time: F64) -> List<Bottle> {
  var bottles = @before.bottles
  for move in @moves {
    slide = move.slide
    if slide.force == :jet and move.start <= time {
      bottles[slide.bottle] = Bottle { ..bottles[slide.bottle], is_sealed: false, fizz: 0 }
    }

    if time < move.end { continue }
    bottles[slide.bottle].cell = slide.to()
    for i in 0..bottles.size {
      if slide.knocks(i) { bottles[i] = bottles[i].knocked() }
    }
  }

  bottles
}

// The bottles that gain a level when the move at this index ends.
pub fn Playback.gainers(self, index: Int) -> List<Int> {
  move = @moves[index]

  // Two knocks can fall in the same instant, so they're counted in the order of the moves.
  bottles = Playback { before: @before, moves: @moves[..index] }.bottles_at(@duration)
  List
    .filled_by(bottles.size, i => i)
    .filter(i => move.slide.knocks(i) and bottles[i].is_sealed and not bottles[i].is_full())
}

pub fn Playback.syrup_at(self, time: F64) -> List<Cell> {
  var syrup = @before.syrup
  for blast in @blasts {
    if time < blast.shot.start { continue }
    slide = blast.shot.slide
    for n in 0..=blast.shot.covered(time).floor().to_int_clamped() {
      cell = slide.from.moved(slide.direction, squares: n)
      if not syrup.has(cell) { syrup.push(cell) }
    }
  }

  in_reading_order(syrup)
}

// The bottles that are waiting to erupt, each with its place among all of this turn's eruptions.
pub fn Playback.queue_at(self, time: F64) -> List<Tag> {
  blast = @blasts.last_where(blast => blast.lit <= time) else return []
  if time < blast.shot.start { blast.queue } else { blast.queue[1..] }
}
