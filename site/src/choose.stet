// The ways in which the player chooses a tray. Each of them ends in `tray_at`.
import ./address { Address, surprise_count }
import ./address_bar
import ./calendar { today }
import ./homemade { Homemade }
import ./menu
import ./order { Order }
import ./play
import ./progress
import ./rules/layout { Layout }
import ./voice
import ./words
import ./yours

// Asking for the tray that's already out is a restart, and so can be undone.
pub fn tray_at(address: Address) {
  if address == play.address {
    address_bar.rewrite(address)
    play.start_over()
  } else {
    address_bar.push(address)
    play.set_out(address)
  }
}

// The plain address opens this one from now on.
pub fn from_menu(order: Order) {
  progress.remember(order.id)
  tray_at(Address.of_listed(order))
}

// Past the end of the menu, the surprises never run out.
pub fn next_tray() {
  if play.address.ordinary() is :tray(number) and menu.orders.get(number) is some(next) {
    from_menu(next)
  } else {
    any_surprise()
  }
}

pub fn todays_special() { tray_at(:special(today())) }

pub fn any_surprise() { tray_at(:surprise(1 + Random.below(surprise_count))) }

pub fn homemade_tray(made: Homemade) {
  yours.add(made)
  tray_at(:own(made))
}

// What Your trays lists was read from storage, so it's checked again.
pub fn from_yours(layout: Layout) {
  made = Homemade.of(layout) else return voice.say_at_once(words.no_such_tray)
  homemade_tray(made)
}
