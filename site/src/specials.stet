// The trays that aren't on the printed menu.
import time { Date }
import ./order { Order }
import ./rules/invent { invent }

// Everyone gets the same tray on the same date.
pub fn of_the_day(date: Date) -> Order {
  title = "Special of {date}"
  Order {
    id: title,
    title,
    heading: "Daily special",
    tip: "The kitchen makes up a new tray each day, and everyone gets the same one.",
    puzzle: invent(date.day_number()),
  }
}

// Its seed is negative, so that it's never the special of some day to come.
pub fn surprise(number: Int) -> Order {
  title = "Surprise No. {number}"
  Order {
    id: title,
    title,
    heading: "Off the menu",
    tip: "This tray was made up just now. It can be served, but not without a pop.",
    puzzle: invent(-number),
  }
}
