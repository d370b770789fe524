// Which tray an address asks for, and the address of each tray.
import time { Date }
import url { Param }
import ./homemade { Homemade }
import ./ice/chill { Iced, chill }
import ./menu
import ./order { Order }
import ./rules/code
import ./specials

pub const surprise_count = 99_999
const first_special = Date { year: 2000, month: 1, day: 1 }

pub type TrayNumber = Int where 1 <= it <= menu.orders.size
pub type SurpriseNumber = Int where 1 <= it <= surprise_count

pub type Address =
  | tray(TrayNumber)
  | surprise(SurpriseNumber)
  | special(Date)
  | own(Homemade)
  | iced(ordinary: Address, tray: Iced)

pub type Request = plain | named(Address) | bad

pub fn Address.of_listed(order: Order) -> Address {
  :tray(1 + (menu.orders.find(order) else panic("it isn't on the menu")))
}

pub fn Address.order(self) -> Order {
  match self {
    :tray(number) => menu.orders[number - 1]
    :surprise(number) => specials.surprise(number)
    :special(date) => specials.of_the_day(date)
    :own(made) => made.order()
    :iced(_, tray) => tray.order()
  }
}

// The same tray without the ice.
pub fn Address.ordinary(self) -> Address {
  if self is :iced(ordinary, _) { ordinary } else { self }
}

// The same tray on ice, or none if it has no iced version.
pub fn Address.on_ice(self) -> Address? {
  claim (result is none) == (self is :own(_) | :iced(_, _) or chill(@order()) is not :ready(_))
  claim if result is some(iced) {
    iced is :iced(ordinary, tray) and ordinary == self and tray.ordinary == @order()
  }

  // Neither tray's score or tilts can ever be saved over the other's.
  claim if result is some(iced) { iced.order().id != @order().id }

  if self is :own(_) | :iced(_, _) { return none }
  :ready(tray) = chill(@order()) else return none
  :iced(self, tray)
}

pub fn Address.href(self) -> Href {
  match self {
    :tray(number) => "?tray={number}"
    :surprise(number) => "?surprise={number}"
    :special(date) => "?special={date}"
    :own(made) => "?own={code.of(made.layout)}"
    :iced(ordinary, _) => "{ordinary.href()}&ice=1"
  }
}

// `link` is whatever is in the address bar, and `today` is the player's.
pub fn request_in(link: Str, today: Date) -> Request {
  // No link shows a special before its time, though a friend may be a day ahead.
  claim if result is :named(asked) and asked.ordinary() is :special(date) {
    date.year >= 2000 and date.day_number() <= today.day_number() + 1
  }

  params = url.parse_query(link.cut('#').0.cut('?').1 else "")
  trays = params.filter(it => it.name is "tray" | "surprise" | "special" | "own")
  ice = params.filter(it => it.name == "ice")
  if trays.is_empty() and ice.is_empty() { return :plain }
  [only] = trays else return :bad
  address = address_in(only, today) else return :bad
  match ice {
    [] => :named(address)
    [once] if once.value == "1" => if address.on_ice() is some(iced) { :named(iced) } else { :bad }
    else => :bad
  }
}

fn address_in(param: Param, today: Date) -> Address? {
  match param.name {
    "tray" => :tray(try TrayNumber.of(try param.value.parse_digits(10)))
    "surprise" => :surprise(try SurpriseNumber.of(try param.value.parse_digits(10)))
    "own" => :own(try Homemade.of(try code.read(param.value)))
    else => {
      date = try Date.parse(param.value)
      if date < first_special or date.day_number() > today.day_number() + 1 { return none }
      :special(date)
    }
  }
}
