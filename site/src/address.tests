import ./homemade { judge }
import ./rules/grid { Direction }
import ./rules/helpers { random_layout }
import ./rules/layout { Layout, Plan }
import ./rules/limit { Limit }
import ./rules/turn { replay }

const today = Date { year: 2027, month: 3, day: 1 }

fn title_at(link: Str) -> Text? {
  :named(address) = request_in(link, today) else return none
  address.order().title
}

test "an address names a tray, up to each end of its range" {
  expect title_at("/?tray=1") == "First Order" and title_at("/?tray=24") == "Last Call"
  expect title_at("/?tray=17") == "The Long Way Round"
  for number in [1, 99999] {
    expect title_at("/?surprise={number}") == "Surprise No. {number}"
  }

  for date in ["2000-01-01", "2024-02-29", "2027-03-01", "2027-03-02"] {
    expect title_at("/?special={date}") == "Special of {date}"
  }
}

test "a bad value, or more than one tray, is a bad address" {
  for query in [
    "tray=0", "tray=25", "tray=six", "tray=", "tray", "tray=+7", "tray=%2B7", "tray=7.0",
    "tray=%ff", "tray=%", "tray=7?x", "tray=18446744073709551617", "surprise=0", "surprise=-7",
    "surprise=100000", "special=1999-12-31", "special=2027-02-30", "special=2027-03-03",
    "special=2027-3-1", "special=9999-12-31", "special=7", "tray=2&surprise=7", "tray=2&tray=3",
    "tray=2&tray=2", "tray=2&special=", "surprise=7&from=chat&special=2027-03-01",
  ] {
    expect request_in("/?{query}", today) == :bad
  }
}

test "anything else in an address is ignored" {
  for link in ["/", "/?", "/?from=chat", "/?Tray=2", "/?ashtray=2", "/#?tray=2", "/?x=tray%3D2"] {
    expect request_in(link, today) == :plain
  }

  for link in [
    "/?tray=2&from=chat", "/?%=%ff&&tray=2", "/?tray=2#&tray=3", "/index.html?tray=%32",
  ] {
    expect request_in(link, today) == :named(:tray(2))
  }
}

test "every tray's address leads back to it" {
  set_time_limit(120s)
  var addresses = List<Address>()
  for number in 1..=24 { addresses.push(:tray(number)) }
  for number in 1..=99_999 { addresses.push(:surprise(number)) }
  for date in first_special.through(today) { addresses.push(:special(date)) }
  for address in addresses {
    expect request_in("/{address.href()}", today) == :named(address)
  }
}

test "a homemade tray's address leads back to it" (seed: u32, tilts: [Direction; 2]) {
  set_time_limit(120s)

  // The one coaster goes where two tilts leave its bottle, so that most of these have a par.
  tray = random_layout(seed).tray
  var plan = Plan.of(tray)
  for edit bottle in plan.bottles { bottle.coaster = none }
  if edit plan.bottles.last() is some(last) {
    last.coaster = replay(copy tray, tilts).bottles.last()?.cell
  }

  :par(made, _) = judge(Layout.of(plan), limit: Limit { tilts: 2, positions: 0 }) else return
  expect request_in("/{Address.own(made).href()}", today) == :named(:own(made))
}

test "ice=1 names the iced tray, before or after the rest" {
  for link in ["/?tray=6&ice=1", "/?ice=1&tray=6", "/?ice=%31&from=chat&tray=6#&ice=2"] {
    expect title_at(link) == "After You, on ice"
  }

  expect title_at("/?surprise=7&ice=1") == "Surprise No. 7, on ice"
  expect title_at("/?special=2027-01-09&ice=1") == "Special of 2027-01-09, on ice"
  expect title_at("/?tray=6&Ice=1&rice=1#&ice=1") == "After You"
}

test "any other ice is a bad address, and so is a tray with no iced version" {
  for query in [
    "ice=1", "ice=0", "ice", "tray=6&ice=0", "tray=6&ice=2", "tray=6&ice=01", "tray=6&ice=",
    "tray=6&ice", "tray=6&ice=1&ice=1", "ice=0&tray=6&ice=1", "tray=6&tray=6&ice=1",
    "tray=25&ice=1", "special=2027-03-03&ice=1", "tray=1&ice=1", "tray=8&ice=1", "tray=24&ice=1",
    "surprise=1&ice=1", "special=2027-01-16&ice=1", "own=4x4-C4u1C2-gA1-gD2&ice=1",
  ] {
    expect request_in("/?{query}", today) == :bad
  }
}

test "an iced tray's address leads back to it, and it can't be iced again" {
  set_time_limit(120s)
  var addresses: List<Address> = [:surprise(7), :special(Date { year: 2027, month: 1, day: 9 })]
  for number in 1..=24 { addresses.push(:tray(number)) }
  var count = 0
  for address in addresses {
    iced = address.on_ice() else continue
    expect "{iced.href()}" == "{address.href()}&ice=1" and iced.ordinary() == address
    expect request_in("/{iced.href()}", today) == :named(iced) and iced.on_ice() is none
    count += 1
  }

  expect count == 2 + 17
}

test "an address whose tray is too tangled on ice is bad" {
  set_time_limit(120s)
  expect request_in("/?surprise=5855&ice=1", today) == :bad
}

test "no text in an address causes a panic" (start: Text, value: Text, day: Date) {
  _ = request_in("{start}?{each("tray", "surprise", "special", "own", "tray=6&ice")}={value}", day)
}
