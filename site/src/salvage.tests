// Damaged JSON, for the tests of whatever is read an item at a time.
import random

// What a saved number may have been turned into.
pub type Damage =
  | too_low(u16)
  | too_high(u16)
  | huge
  | fraction
  | text(Text)
  | half_a_character
  | null
  | empty_list
  | repeated_name
  | deep_nest

// JSON that isn't a whole number from `low` to `high`.
pub fn Damage.outside(self, low: Int, high: Int) -> Text {
  match self {
    :too_low(by) => "{low - 1 - by}"
    :too_high(by) => "{high + 1 + by}"
    :huge => "9".repeat(400)
    :fraction => "{low}.5"
    :text(text) => json.quote(text)
    :half_a_character => `"\ud83d"`
    :null => "null"
    :empty_list => "[]"
    :repeated_name => `{"a":1,"a":2}`
    :deep_nest => "[".repeat(200) + "]".repeat(200)
  }
}

// Good and bad items in any order, with commas between them.
pub fn shuffled_items(good: List<Text>, bad: List<Text>, seed: Int) -> Text {
  var items = good + bad, rng = random.new(seed)
  rng.shuffle(edit items)
  items.join(",")
}
