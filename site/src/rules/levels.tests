import ./old_whale/following { follow_hints_in_all, is_sure_catch }

test "wherever the school begins, it can be caught for sure within par" {
  set_time_limit(120s)
  level = levels[each(0..levels.size)]
  var hunts = level.sea.haunts.map(haunt => level.begin(haunt))
  expect follow_hints_in_all(edit hunts).all(advice => not advice.is_guess)
  expect hunts.size == level.sea.haunts.size
  expect hunts.all(hunt => is_sure_catch(hunt))
  expect hunts.map(hunt => hunt.position.turn).max() == level.par
}

test "after an opening call in the Narrows or the Skerries, her hints lead to a sure catch" {
  set_time_limit(120s)
  (number, schools) = each((5, 18), (7, 24))
  level = levels[number - 1]
  var hunts = level.sea.haunts.map(haunt => level.begin(haunt))
  for edit hunt in hunts { hunt.play(:call) }
  hunts.retain(hunt => hunt.outcome is none)

  expect follow_hints_in_all(edit hunts).all(advice => not advice.is_guess)
  expect hunts.size == schools
  expect hunts.count(hunt => is_sure_catch(hunt)) == schools
}

test "no two levels share a name, which their stars are saved under" {
  expect Set.of(levels.map(level => level.name)).size == levels.size
}

test "the whale and every school begin in water, in different cells, and can meet" {
  sea = levels[each(0..levels.size)].sea
  expect not sea.haunts.is_empty() and not sea.haunts.has(sea.whale_start)
  expect not sea.water.any(cell => sea.deep.has(cell))
  expect Set.of(sea.swimming_steps(sea.whale_start).keys()) == sea.water
  expect sea.haunts.all(cell => sea.water.has(cell))
}
