// The player's scores and half-played trays, as this browser keeps them.
import storage
import ./game { Game }
import ./kept
import ./menu
import ./order { Order }
import ./rules/puzzle { stars_for }
import ./scores { Scores }

live saved = storage.slot("do-not-shake.scores", Scores {})

pub live total_stars = menu.orders.sum(order => stars(order.id, order.puzzle.par()))

pub fn best(id: Str) -> Int? { @saved.value.best.get(id) }

pub fn stars(id: Str, par: Int) -> Int { best(id).map(tilts => stars_for(par, tilts)) else 0 }

pub fn record(id: Str, tilts: Int) { @saved.change(it => it.record(id, tilts)) }

pub fn remember(id: Str) { @saved.change(it => it.last_opened = id) }

pub fn last_opened() -> Order? {
  menu.orders.first_where(order => order.id == @saved.value.last_opened)
}

// Each tray has a key of its own, so that tabs on different trays can't undo each other's saves.
fn tilts_key(id: Str) -> Text { "do-not-shake.tilts/{id}" }

pub fn keep(id: Str, game: Game) {
  text = kept.text_of(game)

  // If there's no room, older tilts mustn't pass for the place where the player left off.
  if text.is_empty() or not Storage.set(:local, tilts_key(id), text) {
    _ = Storage.set(:local, tilts_key(id), none)
  }
}

pub fn kept_game(order: Order) -> Game {
  kept.game_from(order.puzzle, Storage.get(:local, tilts_key(order.id)) else "")
}
