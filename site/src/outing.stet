// A hunt as the page holds it, with what the rules don't need to know. Whatever the browser keeps
// of a hunt is made from one of these.
import ./deal { Deal }
import ./rules/calendar { Day, sea_of }
import ./rules/hunt { Hunt }

pub data Outing {
  // Each hunt that's dealt has an id of its own, which the pages that pick it up share.
  id: Text,
  deal: Deal,
  begun_on: Day,
  has_had_hint: Bool = false,
  hunt: Hunt,
}

pub fn Outing.moves_made(self) -> Int { @hunt.moves().size }

// A hunt is under way from its first move until it ends.
pub fn Outing.is_under_way(self) -> Bool { @moves_made() > 0 and @hunt.outcome is none }

// The day that this hunt has won for the streak, if any.
pub fn Outing.won_day(self) -> Day? {
  // A day is won just by a catch with no hint in its own sea, in a hunt that was begun on it.
  claim every day: Day {
    (result == day)
      == (day == @begun_on
        and @deal.ground == :sea(sea_of(day))
        and @hunt.outcome == :caught
        and not @has_had_hint)
  }

  if @hunt.outcome != :caught or @has_had_hint { return none }
  if @deal.ground == :sea(sea_of(@begun_on)) { @begun_on } else { none }
}
