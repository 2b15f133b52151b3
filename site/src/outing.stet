// A hunt as the page holds it, with what the rules don't need to know. Whatever the browser keeps
// of a hunt is made from one of these.
import ./deal { Deal }
import ./rules/calendar { Day }
import ./rules/hunt { Hunt }

pub data Outing {
  // Each hunt that's dealt has an id of its own, which the pages that pick it up share.
  id: Text,
  deal: Deal,
  begun_on: Day,
  has_had_hint: Bool = false,
  hunt: Hunt,
}

pub fn Outing.moves_made(self) -> Int { @hunt.moves().size }

// A hunt is under way from its first move until it ends.
pub fn Outing.is_under_way(self) -> Bool { @moves_made() > 0 and @hunt.outcome is none }
