import ./hunt { Hunt }
import ./old_whale

// Has the old whale finish some hunts that all look alike so far. She's asked once for all of them,
// and they're split up whenever an echo tells them apart.
fn finish_all(take hunts: List<Hunt>) -> List<Hunt> {
  if hunts[0].outcome is not none { return hunts }
  move = old_whale.advise(hunts[0].position) else return hunts
  for edit hunt in hunts { hunt.play(move) }

  var finished = List<Hunt>()
  while not hunts.is_empty() {
    position = copy hunts[0].position
    finished.append(finish_all(hunts.filter(hunt => hunt.position == position)))
    hunts.retain(hunt => hunt.position != position)
  }

  finished
}

test "wherever the school begins, it can be caught for sure within par" {
  set_time_limit(120s)
  level = levels[each(0..levels.size)]
  hunts = finish_all(level.sea.haunts.map(haunt => level.begin(haunt)))
  expect hunts.size == level.sea.haunts.size
  expect hunts.all(hunt => hunt.outcome == :caught and hunt.position.cloud.is_sure())
  expect hunts.map(hunt => hunt.position.turn).max() == level.par
}

test "no two levels share a name, which their stars are saved under" {
  expect Set.of(levels.map(level => level.name)).size == levels.size
}
