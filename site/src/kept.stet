// The one hunt that the browser keeps, and how far the latest ones have come. These aren't slots,
// since a tab mustn't follow what others keep, and the page says nothing if they can't be saved.
import json
import ./bookmark { Bookmark }
import ./outing { Outing }
import ./recent { Mark, Recent }

const key = "herring-hunt"
const recent_key = "herring-recent"

pub fn read() -> Bookmark? {
  found = try Bookmark.read(try Storage.get(:local, key))

  // A page could never catch up with a bookmark that's itself behind.
  if recent_hunts().is_ahead_of(found.id, found.moves.size) { none } else { found }
}

// Whether another page has moved in this hunt.
pub fn is_behind(outing: Outing) -> Bool {
  recent_hunts().is_ahead_of(outing.id, outing.moves_made())
}

// Whether any page has had a hint in this hunt since its first move.
pub fn has_hint_in(outing: Outing) -> Bool { recent_hunts().has_hint_in(outing.id) }

// This hunt becomes the kept one, or if the move has ended it, none is kept.
pub fn note_move(outing: Outing) {
  // The bookmark goes first. Otherwise a page that looked in between would find that it was behind,
  // and have nothing to catch up with.
  replace(Bookmark.of(outing))
  mark = Mark { id: outing.id, moves_made: outing.moves_made(), has_had_hint: outing.has_had_hint }
  change_recent_hunts(hunts => hunts.add_move(mark))
}

pub fn note_hint(outing: Outing) {
  // Until the first move, nothing is kept and no other page can have the hunt.
  if not outing.is_under_way() { return }

  // A reload mustn't wipe the hint out. But it's no move, so it can't displace another tab's hunt.
  if read() is some(found) and found.id == outing.id {
    replace(Bookmark { ..found, has_had_hint: true })
  }

  // A hint puts no page behind, so here the order of the two writes doesn't matter.
  change_recent_hunts(hunts => hunts.add_hint(outing.id))
}

pub fn drop() { replace(none) }

// If there's no room, the older one has to go all the same, or it would come back a move short.
fn replace(bookmark: Bookmark?) {
  if bookmark is some(it) and Storage.set(:local, key, json.encode(it)) { return }
  _ = Storage.set(:local, key, none)
}

fn recent_hunts() -> Recent {
  Recent.read(Storage.get(:local, recent_key) else return Recent()) else Recent()
}

fn change_recent_hunts(change: fn(edit Recent)) {
  var hunts = recent_hunts()
  change(edit hunts)
  _ = Storage.set(:local, recent_key, json.encode(hunts))
}
