// The search for a served tray's second helping, which runs in the background so that the last turn
// plays smoothly.
import worker
import ../address { Address, Request }
import ../play

// The last search for a second helping, which may be about an earlier tray.
var finished: (Address, Request)? = none

live found = if @finished is some((asked, answer)) and asked == play.address {
  answer
} else {
  none
}

pub live address = if @found is some(:named(iced)) { iced } else { none }

// Only the tray that's out is ever offered on ice.
tested claim if @address is some(iced) { iced.ordinary() == play.address }

// This starts with the tilt that serves the tray, and is nearly always over before that turn is.
task look_for_offer {
  run while play.game.outcome() == :served and @found is none

  asked = copy play.address
  @finished = (asked, await worker.run(() => asked.on_ice()) else asked.on_ice())
}
