// A hunt that's under way, written down so that it can be picked up again.
import json { Json }
import ./deal { Deal }
import ./rules/calendar { Day }
import ./rules/hunt { Hunt }
import ./rules/position { Move }

// The school and the cloud aren't here. They follow from the deal and the moves, so no damage to a
// bookmark can lead to a hunt that the rules couldn't.
pub data Bookmark {
  id: Text = "",
  deal: Deal,
  moves: List<Move>,
  begun_on: Day,
  has_had_hint: Bool,
}

Bookmark is Json { is_saved = true }

// A hunt has a bookmark from its first move until it ends.
pub fn Bookmark.of(
  id: Str,
  deal: Deal,
  hunt: Hunt,
  begun_on: Day,
  has_had_hint: Bool,
) -> Bookmark? {
  claim (result is none) == (hunt.outcome is not none or hunt.moves().is_empty())
  claim if result is some(it) {
    it.id == id
      and it.deal == deal
      and it.moves == hunt.moves()
      and it.begun_on == begun_on
      and it.has_had_hint == has_had_hint
  }

  moves = hunt.moves()
  if moves.is_empty() or hunt.outcome is not none { return none }
  Bookmark { id, deal, moves, begun_on, has_had_hint }
}

// The hunt as it was left. It's none if the moves don't lead to one that's under way.
pub fn Bookmark.resume(self) -> Hunt? {
  // It has the deal's own school and every move, and isn't over.
  claim if result is some(resumed) {
    identical(resumed.beginning(), @deal.begin().beginning())
      and resumed.moves() == @moves
      and resumed.outcome is none
  }

  var hunt = @deal.begin()
  for move in @moves {
    hunt.play(move) catch _ { return none }
  }

  if @moves.is_empty() or hunt.outcome is not none { none } else { hunt }
}

pub proof fn reads_back(bookmark: Bookmark) {
  claim json.try_decode<Bookmark>(json.encode(bookmark)) == bookmark
}
