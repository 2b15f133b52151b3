// The one hunt that the browser keeps, and how far the latest ones have come. These aren't slots,
// since a tab mustn't follow what others keep, and the page says nothing if they can't be saved.
import json
import ./bookmark { Bookmark }
import ./recent { Recent }

const key = "herring-hunt"
const recent_key = "herring-recent"

pub fn read() -> Bookmark? {
  var found = try json.try_decode<Bookmark>(try Storage.get(:local, key))

  // It was kept before hunts had ids. Every page that picks it up has to give it the same one.
  if found.id.is_empty() { found.id = "{found.deal.query()}&day={found.begun_on}" }

  // A page could never catch up with a bookmark that's itself behind.
  if recent_hunts().is_ahead_of(found.id, found.moves.size) { none } else { found }
}

// If there's no room, the older one has to go all the same, or it would come back a move short.
pub fn replace(bookmark: Bookmark?) {
  if bookmark is some(it) and Storage.set(:local, key, json.encode(it)) { return }
  _ = Storage.set(:local, key, none)
}

pub fn recent_hunts() -> Recent {
  Recent.read(Storage.get(:local, recent_key) else return Recent()) else Recent()
}

pub fn change_recent_hunts(change: fn(edit Recent)) {
  var hunts = recent_hunts()
  change(edit hunts)
  _ = Storage.set(:local, recent_key, json.encode(hunts))
}
