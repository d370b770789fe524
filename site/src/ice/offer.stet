// The search for a served tray's second helping, which runs in the background so that the last turn
// plays smoothly.
import worker
import ../address { Address }
import ../play

data Answer { asked: Address, iced: Address? }

// The last search to finish, which may be about an earlier tray.
var finished: Answer? = none

live is_answered = @finished is some(answer) and answer.asked == play.address

pub live address = if @is_answered { @finished?.iced } else { none }

// Only the tray that's out is ever offered on ice.
tested claim if @address is some(iced) { iced.ordinary() == play.address }

// This starts with the tilt that serves the tray, and is nearly always over before that turn is.
task look_for_offer {
  run while play.game.outcome() == :served and not @is_answered

  asked = copy play.address
  iced = await worker.run(() => asked.on_ice()) else asked.on_ice()
  @finished = Answer { asked, iced }
}
