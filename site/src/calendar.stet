// The player's date.
import locale
import time { Date }

// This is for what's drawn, which can't ask the clock.
pub var shown_today = today()

pub fn today() -> Date { locale.local_date(Clock.now()) else time.date(Clock.now()) }

// In every time zone, midnight falls on a whole minute.
task turn_the_page {
  loop {
    await sleep(1m - Duration.from_ms(Clock.now().ms().floor_mod(60_000)))
    @shown_today = today()
  }
}
