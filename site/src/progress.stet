// The player's scores, as this browser keeps them.
import storage
import ./menu { Order }
import ./scores { Scores }

live saved = storage.slot("do-not-shake.scores", Scores {})

pub live total_stars = menu.orders.sum(order => stars(order))

pub fn best(order: Order) -> Int? { @saved.value.best.get(order.title) }

pub fn stars(order: Order) -> Int { best(order).map(tilts => order.puzzle.stars(tilts)) else 0 }

pub fn record(order: Order, tilts: Int) { @saved.change(it => it.record(order.title, tilts)) }

pub fn remember(order: Order) { @saved.change(it => it.last_opened = copy order.title) }

pub fn last_opened() -> Order? {
  menu.orders.first_where(order => order.title == @saved.value.last_opened)
}
