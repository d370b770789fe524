// Which trays have an iced version, and its par.
import ../menu
import ../rules/helpers { solve, tray_of }
import ../specials

fn par_on_ice(ordinary: Order) -> Int? {
  :ready(iced) = chill(ordinary) else return none
  iced.puzzle.par()
}

test "on ice, each bottle has one level less, but never below 0" {
  expect chilled(tray_of("1>0 2^1 ### / 3v4 ~~~ (1)")) == tray_of("1>0 2^0 ### / 3v3 ~~~ (1)")
}

test "the first tray has no fizz to lose, and six more can't be served without theirs" {
  set_time_limit(120s)
  expect chill(menu.orders[0]) == :no_fizz
  expect menu.orders.filter(it => chill(it) == :no_way).map(it => it.title) == [
    "Table for Two", "Party of Three", "Family Style", "Regulars", "One for the Road", "Last Call",
  ]
}

test "par on ice is what the inventor's survey finds, for the menu's trays" {
  set_time_limit(120s)
  for listed in menu.orders[1..] {
    expect par_on_ice(listed) == solve(chilled(listed.puzzle.start))?.size
  }
}

test "and so it is for a run of surprises" {
  set_time_limit(120s)
  for number in 1..=20 {
    ordinary = specials.surprise(number)
    expect par_on_ice(ordinary) == solve(chilled(ordinary.puzzle.start))?.size
  }
}

test "a tray that's too tangled for the check's limit has no iced version, even if there's a way" {
  set_time_limit(120s)
  for (number, par) in [(5855, some(21)), (41, none)] {
    ordinary = specials.surprise(number)
    expect chill(ordinary) == :too_tangled and solve(chilled(ordinary.puzzle.start))?.size == par
  }
}

test "no iced tray has the id of another tray" {
  set_time_limit(120s)
  var ids = Set.of(menu.orders.map(it => it.id))
  for listed in menu.orders {
    if chill(listed) is :ready(iced) { expect ids.add(iced.order().id) }
  }

  expect ids.size == 24 + 17
}
