// The tray that's out, and the player's moves on it. The game changes at once, and show.stet lets
// the screen catch up.
import extra/undo
import ./address { Address }
import ./game { Game }
import ./kept { UndoStep, history_of }
import ./menu
import ./playback { Playback }
import ./progress
import ./rules/grid { Direction }
import ./show
import ./sound
import ./voice
import ./words
import ./yours

pub var address = Address.tray(1)
pub var order = menu.orders[0]
pub var game = Game(menu.orders[0].puzzle)
pub var history = undo.History<UndoStep>.new()

// A score is filed under the order's id, so the game has to be that order's.
tested claim @game.puzzle == @order.puzzle

// However a turn is cut short or undone, the screen is on its way to the game's own tray.
tested claim show.playback.bottles_at(show.playback.duration) == @game.tray.bottles
tested claim show.playback.syrup_at(show.playback.duration) == @game.tray.syrup

// The end isn't announced until it has been seen to happen.
pub live outcome = if show.is_settled { @game.outcome() } else { :playing }

// Brings a tray out as it was left.
pub fn set_out(next: Address) {
  // However the player comes back, that's no change for the browser to keep.
  claim never uses Storage.set

  @address = next
  @order = next.order()
  @game = progress.kept_game(@order)
  @history = history_of(@game)
  voice.say(if @game.tilts.is_empty() { words.how_to_tilt } else { words.welcome_back })
  show.hold(@game.tray)
}

pub fn tilt(direction: Direction) {
  if @game.outcome() != :playing { return }
  sound.wake()
  before = copy @game
  if @game.tilt(direction) is some(turn) {
    @history.record(:to(before))
    progress.keep(@order.id, @game)
    if @game.outcome() == :served { progress.record(@order.id, @game.tilts.size) }
    if @address is :own(made) { yours.add(made) }
    voice.say(words.of_turn(turn))
    show.start(Playback.of(before.tray, turn))
  } else {
    voice.say(words.of_idle_tilt(direction))
    show.start(Playback { before: before.tray, direction, level_at: 0.2 })
  }
}

pub fn step_back() {
  var step = UndoStep.to(@game)
  if @history.undo(edit step) { replace_game(step.taken_from(@game), words.undone) }
}

pub fn step_forward() {
  var step = UndoStep.to(@game)
  if @history.redo(edit step) { replace_game(step.taken_from(@game), words.redone) }
}

// Starting over is a step like any other, so it can be undone.
pub fn start_over() {
  if @game.tilts.is_empty() { return }
  @history.record(:to(@game))
  replace_game(Game(@order.puzzle), words.restarted)
}

// Puts another game on this tray in place of the present one, with no turn to play out.
fn replace_game(next: Game, news: Str) {
  @game = next
  progress.keep(@order.id, @game)
  voice.say(news)
  show.hold(@game.tray)
}
