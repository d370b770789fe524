// The searches for a tray on ice, which can take seconds and so run in the background.
import worker
import widgets/dialog
import ./address { Address, Request }
import ./play

// The last search for a second helping, which may be about an earlier tray.
var finished: (Address, Request)? = none

live found = if @finished is some((asked, answer)) and asked == play.address {
  answer
} else {
  none
}

pub live offer = if @found is some(:named(iced)) { iced } else { none }

// Only the tray that's out is ever offered on ice.
tested claim if @offer is some(iced) { iced.ordinary() == play.address }

// This starts with the tilt that serves the tray, and is nearly always over before that turn is.
task look_for_offer {
  run while play.game.outcome() == :served and @found is none

  asked = copy play.address
  @finished = (asked, await search(asked))
}

fn search(asked: Address) -> Request { await worker.run(() => asked.on_ice()) else asked.on_ice() }

// As a dialog, this keeps the player from the tray that's behind it, which isn't the address's.
pub view Fetching(asked: Address) {
  task fetch {
    restart on asked

    play.open(await search(asked))
  }

  <dialog.AlertDialog class="flow" aria-labelledby="fetching" on.close={play.open(:plain)}>
    <p id="fetching">"Fetching it from the cooler…"</p>
    <button on.click={play.open(:plain)}>"Never mind"</button>
  </dialog.AlertDialog>
}
