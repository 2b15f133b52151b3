// A hunt that's under way, written down so that it can be picked up again.
import json { Json }
import ./deal { Deal }
import ./outing { Outing }
import ./rules/calendar { Day }
import ./rules/position { Move }

// The school and the cloud aren't here. They follow from the deal and the moves, so no damage to a
// bookmark can lead to a hunt that the rules couldn't.
pub data Bookmark {
  // One that was saved before hunts had ids has none, until `Bookmark.read` gives it one.
  id: Text = "",
  deal: Deal,
  moves: List<Move>,
  begun_on: Day,
  has_had_hint: Bool,
}

Bookmark is Json { is_saved = true }

pub fn Bookmark.read(text: Str) -> Bookmark? {
  var found = try json.try_decode<Bookmark>(text)

  // This can't be random, since every page that picks the hunt up has to give it the same id.
  if found.id.is_empty() { found.id = "{found.deal.query()}&day={found.begun_on}" }
  found
}

// A hunt has a bookmark from its first move until it ends.
pub fn Bookmark.of(outing: Outing) -> Bookmark? {
  claim (result is none) == (outing.hunt.outcome is not none or outing.hunt.moves().is_empty())
  claim if result is some(bookmark) { bookmark.describes(outing) }

  if not outing.is_under_way() { return none }
  Outing { id, deal, begun_on, has_had_hint, hunt } = outing
  Bookmark { id, deal, moves: hunt.moves(), begun_on, has_had_hint }
}

// The hunt as it was left. It's none if the moves don't lead to one that's under way.
pub fn Bookmark.resume(self) -> Outing? {
  // It has the deal's own school and every move, and isn't over.
  claim if result is some(resumed) {
    identical(resumed.hunt.beginning(), @deal.begin().beginning())
      and @describes(resumed)
      and resumed.hunt.outcome is none
  }

  var hunt = @deal.begin()
  for move in @moves {
    hunt.play(move) catch _ { return none }
  }

  resumed = Outing { id: @id, deal: @deal, begun_on: @begun_on, has_had_hint: @has_had_hint, hunt }
  if resumed.is_under_way() { resumed } else { none }
}

spec fn Bookmark.describes(self, outing: Outing) -> Bool {
  @id == outing.id
    and @deal == outing.deal
    and @moves == outing.hunt.moves()
    and @begun_on == outing.begun_on
    and @has_had_hint == outing.has_had_hint
}

pub proof fn reads_back(bookmark: Bookmark) {
  claim json.try_decode<Bookmark>(json.encode(bookmark)) == bookmark
}
