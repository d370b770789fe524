// The tray that's being played, and what the player can do to it.
import router
import extra/undo
import ./address { Address, Request, request_in, surprise_count }
import ./calendar { today }
import ./game { Game }
import ./homemade { Homemade }
import ./kept { UndoStep, history_of }
import ./menu
import ./order { Order }
import ./playback { Playback }
import ./progress
import ./rules/grid { Direction }
import ./rules/layout { Layout }
import ./show
import ./sound
import ./voice
import ./words
import ./yours

const no_such_tray = "There's no such tray."

pub var address = Address.tray(1)
pub var order = menu.orders[0]
pub var game = Game(menu.orders[0].puzzle)
pub var history = undo.History<UndoStep>.new()

// A score is filed under the order's id, so the game has to be that order's.
tested claim @game.puzzle == @order.puzzle

// However a turn is cut short or undone, the screen is on its way to the game's own tray.
tested claim show.playback.bottles_at(show.playback.duration) == @game.tray.bottles
tested claim show.playback.syrup_at(show.playback.duration) == @game.tray.syrup

// The end isn't announced until it has been seen to happen.
pub live outcome = if show.is_settled { @game.outcome() } else { :playing }

task follow_address {
  open(request_in(Window.address(), today()))
  loop {
    await Window.wait_for(["popstate"])
    request = request_in(Window.address(), today())
    if request != :named(@address) { open(request) }
  }
}

// Back can also revive a page that the browser had put away, whose tray may have been played since.
task revive {
  loop {
    await Window.wait_for(["pagehide"])
    await Window.wait_for(["pageshow"])
    open(request_in(Window.address(), today()))
  }
}

fn open(request: Request) {
  // Following an address saves nothing, so it can't change a score or what a tab has kept.
  claim never uses Storage.set

  if request is :named(named) { return set_out(named) }
  set_out(Address.of_listed(progress.last_opened() else menu.orders[0]))

  // The plain address may mean another tray by the time that Back returns to it.
  router.replace(@address.href())
  if request == :bad { voice.say_at_once(no_such_tray) }
}

pub fn begin(next: Order) {
  progress.remember(next.id)
  pick(Address.of_listed(next))
}

// Asking for the tray that's already out is a restart, and so can be undone.
pub fn pick(next: Address) {
  if next == @address {
    router.replace(next.href())
    start_over()
  } else {
    router.push(next.href())
    set_out(next)
  }
}

// Brings a tray out as it was left.
fn set_out(next: Address) {
  // However the player comes back, that's no change for the browser to keep.
  claim never uses Storage.set

  @address = next
  @order = next.order()
  @game = progress.kept_game(@order)
  @history = history_of(@game)
  jump(if @game.tilts.is_empty() { words.how_to_tilt } else { "Back where you left off." })
}

// Past the end of the menu, the surprises never run out.
pub fn begin_next() {
  if @address.ordinary() is :tray(number) and menu.orders.get(number) is some(next) {
    begin(next)
  } else {
    begin_surprise()
  }
}

pub fn begin_special() { pick(:special(today())) }

pub fn begin_surprise() { pick(:surprise(1 + Random.below(surprise_count))) }

pub fn begin_homemade(made: Homemade) {
  yours.add(made)
  pick(:own(made))
}

// What the menu lists was read from storage, so it's checked again.
pub fn begin_yours(layout: Layout) {
  if Homemade.of(layout) is some(made) { begin_homemade(made) } else { voice.say_at_once(no_such_tray) }
}

pub fn tilt(direction: Direction) {
  if @game.outcome() != :playing { return }
  sound.wake()
  before = copy @game
  if @game.tilt(direction) is some(turn) {
    @history.record(:to(before))
    progress.keep(@order.id, @game)
    if @game.outcome() == :served { progress.record(@order.id, @game.tilts.size) }
    if @address is :own(made) { yours.add(made) }
    voice.say(words.of_turn(turn))
    show.start(Playback.of(before.tray, turn))
  } else {
    voice.say("Nothing can slide {direction.name}, so that tilt wasn't counted.")
    show.start(Playback { before: before.tray, direction, level_at: 0.2 })
  }
}

pub fn step_back() {
  var step = UndoStep.to(@game)
  if @history.undo(edit step) { go(step, "Undone.") }
}

pub fn step_forward() {
  var step = UndoStep.to(@game)
  if @history.redo(edit step) { go(step, "Redone.") }
}

// Starting over is a step like any other, so it can be undone.
pub fn start_over() {
  if @game.tilts.is_empty() { return }
  @history.record(:to(@game))
  go(:to(Game(@order.puzzle)), "Here's a fresh tray.")
}

fn go(step: UndoStep, notice: Str) {
  @game = step.taken_from(@game)
  progress.keep(@order.id, @game)
  jump(notice)
}

// Shows the game as it now stands, with nothing to play out.
fn jump(notice: Str) {
  voice.say(notice)
  show.hold(@game.tray)
}
