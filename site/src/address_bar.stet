// Keeps the address bar and the tray that's out in step, whichever of them changes.
import router
import ./address { Address, Request, request_in }
import ./calendar { today }
import ./menu
import ./play
import ./progress
import ./voice
import ./words

task follow_address {
  follow(requested())
  loop {
    await Window.wait_for(["popstate"])
    request = requested()
    if request != :named(play.address) { follow(request) }
  }
}

// Back can also revive a page that the browser had put away, whose tray may have been played since.
task follow_revival {
  loop {
    await Window.wait_for(["pagehide"])
    await Window.wait_for(["pageshow"])
    follow(requested())
  }
}

fn requested() -> Request { request_in(Window.address(), today()) }

// Sets out the tray that's asked for, or else the last one that was chosen from the menu.
fn follow(request: Request) {
  // Following an address saves nothing, so it can't change a score or what a tab has kept.
  claim never uses Storage.set

  if request is :named(named) { return play.set_out(named) }
  play.set_out(Address.of_listed(progress.last_opened() else menu.orders[0]))

  // The plain address may mean another tray by the time that Back returns to it.
  rewrite(play.address)
  if request == :bad { voice.say_at_once(words.no_such_tray) }
}

// Shows an address, and adds it to the browser's history.
pub fn push(address: Address) { router.push(address.href()) }

// Shows an address in place of the present one.
pub fn rewrite(address: Address) { router.replace(address.href()) }
