import ./salvage { Damage, shuffled_items }

fn second_move_in(id: Str) -> Mark { Mark { id, moves_made: 2, has_had_hint: false } }

// The hunts are "1", "2" and so on.
fn after_hunts(count: Int) -> Recent {
  var recent = Recent()
  for number in 1..=count { recent.add_move(second_move_in("{number}")) }
  recent
}

test "a hunt is remembered until 50 others have been moved in" {
  expect after_hunts(50).is_ahead_of("1", 1) and not after_hunts(50).is_ahead_of("1", 2)
  expect not after_hunts(51).is_ahead_of("1", 1) and after_hunts(51).is_ahead_of("2", 1)
}

test "a move makes a hunt the latest, and a hint doesn't" {
  var recent = after_hunts(50)
  recent.add_move(second_move_in("1"))
  recent.add_hint("2")
  expect recent.has_hint_in("2") and not recent.has_hint_in("1")
  recent.add_move(second_move_in("51"))
  expect ["1", "2", "3"].map(id => recent.is_ahead_of(id, 1)) == [true, false, true]
}

test "a hint in a hunt that has no mark is remembered, unless that would cost another its mark" {
  count = each(0, 49, 50)
  var recent = after_hunts(count)
  recent.add_hint("old")
  expect recent.has_hint_in("old") == (count < 50)
  recent.add_move(second_move_in("new"))
  expect recent.has_hint_in("old") == (count < 49)
  expect recent.is_ahead_of("1", 1) == (count == 49)
}

test "whatever bad marks are among them, just the good ones are read" (
  marks: List<Mark>,
  damage: List<Damage>,
  seed: Int,
) {
  good = marks.map(mark => json.encode(mark))
  items = shuffled_items(good, damage.map(bad => bad.outside(0, 0)), seed)
  found = Recent.read("\{\"marks\":[{items}]}") else panic("every mark was lost")
  expect found.marks.map(mark => json.encode(mark)).sorted() == good.sorted()
  expect Recent.read(json.encode(found)) == found
}
