import ./helpers { is_sure_catch }
import ./hunt { Hunt }
import ./old_whale/old_whale

// Has the old whale finish some hunts without a guess. She's asked once for all that look alike.
fn finish_all(take hunts: List<Hunt>) -> List<Hunt> {
  var finished = List<Hunt>()
  while not hunts.is_empty() {
    position = copy hunts[0].position
    finished.append(finish_alike(hunts.filter(hunt => hunt.position == position)))
    hunts.retain(hunt => hunt.position != position)
  }

  finished
}

fn finish_alike(take hunts: List<Hunt>) -> List<Hunt> {
  if hunts[0].outcome is not none { return hunts }
  advice = old_whale.advise(hunts[0].position) else return hunts
  expect not advice.is_guess
  for edit hunt in hunts { hunt.play(advice.move) }
  finish_all(hunts)
}

test "wherever the school begins, it can be caught for sure within par" {
  set_time_limit(120s)
  level = levels[each(0..levels.size)]
  hunts = finish_all(level.sea.haunts.map(haunt => level.begin(haunt)))
  expect hunts.size == level.sea.haunts.size
  expect hunts.all(hunt => is_sure_catch(hunt))
  expect hunts.map(hunt => hunt.position.turn).max() == level.par
}

test "after an opening call in the Narrows or the Skerries, her hints lead to a sure catch" {
  set_time_limit(120s)
  (number, schools) = each((5, 18), (7, 24))
  level = levels[number - 1]
  var called = level.sea.haunts.map(haunt => level.begin(haunt))
  for edit hunt in called { hunt.play(:call) }

  hunts = finish_all(called.filter(hunt => hunt.outcome is none))
  expect hunts.size == schools
  expect hunts.count(hunt => is_sure_catch(hunt)) == schools
}

test "no two levels share a name, which their stars are saved under" {
  expect Set.of(levels.map(level => level.name)).size == levels.size
}

test "the whale and every school begin in water, in different cells, and can meet" {
  sea = levels[each(0..levels.size)].sea
  expect not sea.haunts.is_empty() and not sea.haunts.has(sea.whale_start)
  expect not sea.water.any(cell => sea.deep.has(cell))
  expect Set.of(sea.swimming_steps(sea.whale_start).keys()) == sea.water
  expect sea.haunts.all(cell => sea.water.has(cell))
}
