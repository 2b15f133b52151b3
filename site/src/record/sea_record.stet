// The seas' half of the player's record: each one's best stars, and the days that were won.
import json { Json }
import ../rules/calendar { Day }
import ../rules/listing { SeaNumber }
import ../rules/stars { Stars, keep_better }
import ../salvage

// Days are kept, and not their seas, since a sea comes round again.
pub type SeaRecord { best_by_sea: Map<SeaNumber, Stars> = Map(), won_days: Set<Int> = Set() }
pub SeaRecord is Json

pub fn SeaRecord.new() -> SeaRecord { SeaRecord {} }

// Skips any item that's unreadable or out of range.
pub fn SeaRecord.read(text: Str) -> SeaRecord? {
  var found = SeaRecord()
  for item in try salvage.good_items<SeaRecord>(text) {
    for sea, stars in item.best_by_sea { keep_better(edit found.best_by_sea, sea, stars) }
    for day in item.won_days { found.won_days.add(Day.of(day) else continue) }
  }

  found
}

pub fn SeaRecord.best_stars(self, sea: SeaNumber) -> Stars { @best_by_sea.get(sea) else 0 }

// `Outing.won_day` says which day a hunt wins, if any.
pub fn SeaRecord.add(edit self, sea: SeaNumber, stars: Stars, won_day: Day?) {
  // No day is ever lost, and no other is won.
  claim every day: Day {
    @won_days.has(day) == ((old @won_days).has(day) or won_day == day)
  }

  // No star is ever lost, and none is given for another sea.
  claim @best_stars(sea) == max(old @best_stars(sea), stars)
  claim every other: SeaNumber {
    other == sea or @best_stars(other) == (old self).best_stars(other)
  }

  keep_better(edit @best_by_sea, sea, stars)
  if won_day is some(day) { @won_days.add(day) }
}

// The run of won days that ends today, or else yesterday.
pub fn SeaRecord.streak(self, today: Day) -> Int {
  spec end = if @won_days.has(today) { today } else { today - 1 }
  claim result >= 0 and not @won_days.has(end - result)
  claim every day in end - result + 1..=end { @won_days.has(day) }

  // It isn't lost before today is over, and doesn't outlast a day that was missed.
  claim (result > 0) == (@won_days.has(today) or @won_days.has(today - 1))

  last: Int = if @won_days.has(today) { today } else { today - 1 }
  var day = last
  while @won_days.has(day) { day -= 1 }
  last - day
}
