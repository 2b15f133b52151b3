// Reads saved JSON an item at a time, so that a bad item costs only itself.
import json { Json }

// T's fields are collections that default to empty. For each good item in any of them, this gives a
// T that has just that item. It's none if the text isn't a JSON object at all.
pub fn good_items<T: Json + Owned>(text: Str) -> List<T>? {
  options = json.Options { allow_duplicates: true, keep_deeper_raw: true }
  parsed = json.parse_with(text, options) catch _ { return none }
  var good = List<T>()
  for field in try parsed.root().as_object() {
    for alone in items_alone(field.value) {
      good.push(json.try_decode<T>(object_of(field.name, alone)) else continue)
    }
  }

  good
}

// Each item of a list or an object, as the JSON of one that has no other.
fn items_alone(collection: json.Node) -> List<Text> {
  var alone = List<Text>()
  match collection.value() {
    :list(items) => for item in items { alone.push("[{item.json()}]") }
    :object(members) => for it in members { alone.push(object_of(it.name, it.value.json())) }
    else => {}
  }

  alone
}

fn object_of(name: Str, value: Str) -> Text { "\{{json.quote(name)}:{value}}" }
