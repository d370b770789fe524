import worker
import ./address { Address }
import ./advice { Advice, advise }
import ./aim
import ./play
import ./rules/check { check }
import ./rules/limit { glance }
import ./rules/tray { Tray }
import ./voice
import ./words

// Says what to do next, and previews the tilt if there's one to make.
pub action give() {
  restart if running

  game = copy play.game
  if game.outcome() != :playing { return }
  if is_quick(play.address, game.tray) { return tell(advise(game)) }

  // The search may take seconds, and the player needn't wait.
  voice.say(words.looking)
  advice = await worker.run(() => advise(game)) else advise(game)
  if play.game == game { tell(advice) }
}

// Whether a hint is worked out on the spot, and not in the background.
fn is_quick(address: Address, tray: Tray) -> Bool {
  match address {
    // The kitchen's trays are made with few positions, which advice.tests checks.
    :tray(_) | :surprise(_) | :special(_) => true

    // Ice can add many positions, but a glance finds a way that's near. That hint then comes at
    // once, as it does on the ordinary tray.
    :iced(_, _) => check(tray, limit: glance) is :way(_, _)

    // A glance would be safe here too, but there's no ordinary tray to keep up with. So every hint
    // on a homemade tray begins the same way, by saying that it's looking.
    :own(_) => false
  }
}

// A search that nobody is waiting for would only use up the battery.
task drop_hint {
  restart on play.game

  give.stop()
}

fn tell(advice: Advice?) {
  next = advice else return
  voice.say(words.of_advice(next))
  if next is :tilt(direction, _) { aim.point_at(direction) }
}
