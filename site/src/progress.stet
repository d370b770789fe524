// The player's scores and half-played trays, as this browser keeps them.
import storage
import ./game { Game }
import ./kept
import ./menu { Order }
import ./rules/puzzle { stars_for }
import ./scores { Scores }

live saved = storage.slot("do-not-shake.scores", Scores {})

pub live total_stars = menu.orders.sum(order => stars(order))

pub fn best(order: Order) -> Int? { @saved.value.best.get(order.filed_as()) }

pub fn stars(order: Order) -> Int { stars_under(order.filed_as(), order.puzzle.par()) }

pub fn stars_under(name: Str, par: Int) -> Int {
  @saved.value.best.get(name).map(tilts => stars_for(par, tilts)) else 0
}

pub fn record(order: Order, tilts: Int) { @saved.change(it => it.record(order.filed_as(), tilts)) }

pub fn remember(order: Order) { @saved.change(it => it.last_opened = copy order.title) }

pub fn last_opened() -> Order? {
  menu.orders.first_where(order => order.title == @saved.value.last_opened)
}

// Each tray has a key of its own, so that tabs on different trays can't undo each other's saves.
fn tilts_key(order: Order) -> Text { "do-not-shake.tilts/{order.filed_as()}" }

pub fn keep(order: Order, game: Game) {
  text = kept.text_of(game)

  // If there's no room, older tilts mustn't pass for the place where the player left off.
  if text.is_empty() or not Storage.set(:local, tilts_key(order), text) {
    _ = Storage.set(:local, tilts_key(order), none)
  }
}

pub fn kept_game(order: Order) -> Game {
  kept.game_from(order.puzzle, Storage.get(:local, tilts_key(order)) else "")
}
