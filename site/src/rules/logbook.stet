// The player's record in the numbered seas: each one's best stars, and the days that were won.
import json { Json }
import ./calendar { Day, sea_of }
import ./listing { SeaNumber }
import ./salvage
import ./stars { Stars }

// How a hunt in a numbered sea went. It has a star just if the school was caught.
pub data Entry { sea: SeaNumber, begun_on: Day, stars: Stars, has_had_hint: Bool }

pub fn Entry.wins_its_day(self) -> Bool {
  @stars >= 1 and not @has_had_hint and @sea == sea_of(@begun_on)
}

// Days are kept, and not their seas, since a sea comes round again.
pub type Logbook { best_by_sea: Map<SeaNumber, Stars> = Map(), won_days: Set<Int> = Set() }
pub Logbook is Json

pub fn Logbook.new() -> Logbook { Logbook {} }

// Skips any entry that's unreadable or out of range. A sea that's listed twice has its best.
pub fn Logbook.read(saved: Str) -> Logbook? {
  var logbook = Logbook()
  for piece in try salvage.pieces<Logbook>(saved) {
    for sea, stars in piece.best_by_sea { logbook.best_by_sea[sea] = max(logbook.best(sea), stars) }
    for day in piece.won_days { logbook.won_days.add(Day.of(day) else continue) }
  }

  logbook
}

pub fn Logbook.best(self, sea: SeaNumber) -> Stars { @best_by_sea.get(sea) else 0 }

pub fn Logbook.add(edit self, entry: Entry) {
  // A day is won just by a catch with no hint in its own sea, in a hunt that was begun on it.
  claim every day: Day {
    @won_days.has(day)
      == ((old @won_days).has(day)
        or (day == entry.begun_on
          and entry.sea == sea_of(day)
          and entry.stars >= 1
          and not entry.has_had_hint))
  }

  // No star is ever lost, and none is given for another sea.
  claim @best(entry.sea) == max(old @best(entry.sea), entry.stars)
  claim every sea: SeaNumber { sea == entry.sea or @best(sea) == (old self).best(sea) }

  @best_by_sea[entry.sea] = max(@best(entry.sea), entry.stars)
  if entry.wins_its_day() { @won_days.add(entry.begun_on) }
}

// The run of won days that ends today, or else yesterday.
pub fn Logbook.streak(self, today: Day) -> Int {
  spec end = if @won_days.has(today) { today } else { today - 1 }
  claim result >= 0 and not @won_days.has(end - result)
  claim every day in end - result + 1..=end { @won_days.has(day) }

  // It isn't lost before today is over, and doesn't outlast a day that was missed.
  claim (result > 0) == (@won_days.has(today) or @won_days.has(today - 1))

  last: Int = if @won_days.has(today) { today } else { today - 1 }
  var day = last
  while @won_days.has(day) { day -= 1 }
  last - day
}
