// The one hunt that the browser keeps. This isn't a slot, since a tab mustn't follow what others
// keep, and the page says nothing if it can't be saved.
import json
import ./bookmark { Bookmark }

const key = "herring-hunt"

pub fn read() -> Bookmark? { json.try_decode<Bookmark>(try Storage.get(:local, key)) }

// If there's no room, the older one has to go all the same, or it would come back a move short.
pub fn replace(bookmark: Bookmark?) {
  if bookmark is some(it) and Storage.set(:local, key, json.encode(it)) { return }
  _ = Storage.set(:local, key, none)
}
