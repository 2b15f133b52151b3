// Reads a saved record an entry at a time, so that a bad entry costs only itself.
import json { Json }

// T's fields are collections that default to empty. For each good entry in any of them, this gives
// a T that has just that entry. It's none if the text isn't a JSON object at all.
pub fn pieces<T: Json + Owned>(saved: Str) -> List<T>? {
  options = json.Options { allow_duplicates: true, keep_deeper_raw: true }
  record = json.parse_with(saved, options) catch _ { return none }
  var good = List<T>()
  for field in try record.root().as_object() {
    for entry in entries_alone(field.value) {
      good.push(json.try_decode<T>(object_of(field.name, entry)) else continue)
    }
  }

  good
}

// Each entry of a list or an object, as the JSON of one that has no other.
fn entries_alone(collection: json.Node) -> List<Text> {
  var entries = List<Text>()
  match collection.value() {
    :list(items) => for item in items { entries.push("[{item.json()}]") }
    :object(members) => for it in members { entries.push(object_of(it.name, it.value.json())) }
    else => {}
  }

  entries
}

fn object_of(name: Str, value: Str) -> Text { "\{{json.quote(name)}:{value}}" }
