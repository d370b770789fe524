import worker
import ./advice { Advice, advise }
import ./aim
import ./play
import ./rules/check { check, glance }
import ./voice
import ./words

// Says what to do next, and previews the tilt if there's one to make.
pub action give() {
  restart if running

  game = copy play.game
  if game.outcome() != :playing { return }
  is_quick = match play.address {
    :own(_) => false
    :iced(_, _) => check(game.tray, limit: glance) is :way(_, _)
    else => true
  }

  if is_quick { return tell(advise(game)) }

  // A homemade or iced tray may be tangled enough to take seconds, and the player needn't wait.
  voice.say(words.looking)
  advice = await worker.run(() => advise(game)) else advise(game)
  if play.game == game { tell(advice) }
}

// A search that nobody is waiting for would only use up the battery.
task drop_hint {
  restart on play.game

  give.stop()
}

fn tell(advice: Advice?) {
  next = advice else return
  voice.say(words.of_advice(next))
  if next is :tilt(direction, _) { aim.point_at(direction) }
}
