// The date where the player is.
import locale
import time
import ./rules/calendar { Day }

// A browser that doesn't know its own time zone goes by UTC.
pub fn day() -> Day {
  now = Clock.now()
  (locale.local_date(now) else time.date(now)).day_number()
}

// For a view that has to keep up when midnight passes.
pub helper watch() {
  pub var current = day()

  // In every time zone, midnight falls on a whole minute.
  task keep_up {
    loop {
      await sleep(1m - Duration.from_ms(Clock.now().ms().floor_mod(60_000)))
      @current = day()
    }
  }
}
