// Which sea belongs to a day.
import time { Date }
import ./listing { SeaNumber, last_sea }

// A date on the player's own calendar, counted from 1 January 1970 as `Date.day_number` counts.
pub type Day = time.DayNumber

const day_of_first_sea = 20_819

expect Date.from_day_number(day_of_first_sea) == Date.parse("2027-01-01")

pub fn sea_of(day: Day) -> SeaNumber {
  claim if day == day_of_first_sea { result == 1 }

  (day - day_of_first_sea).floor_mod(last_sea) + 1
}

// Each day adds one, and 1 follows 9999.
pub proof fn seas_follow_in_order(day: Day, next: Day) {
  require next == day + 1
  claim sea_of(next) == if sea_of(day) == 9999 { 1 } else { sea_of(day) + 1 }
}
