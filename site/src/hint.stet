import ./advice { advise }
import ./aim
import ./play

// Says what to do next, and previews the tilt if there's one to make.
pub fn give() {
  if play.game.outcome() != :playing { return }
  next = advise(play.game) else return
  match next {
    :tilt(direction, remaining) => {
      play.say("Tilt {direction.name}. It takes {remaining.with_noun("tilt", "tilts")} from here.")
      aim.point_at(direction)
    }
    :go_back(tilts) => {
      play.say("There's no way to serve it from here. Undo {tilts.with_noun("tilt", "tilts")}.")
    }
  }
}
