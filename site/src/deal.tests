import ./rules/cell { Cell }

// Where the school began, which the story tells once enough calls have ended the hunt.
fn start_of(deal: Deal) -> Cell? {
  var hunt = deal.begin()
  while hunt.outcome is none { hunt.play(:call) }
  (try hunt.story())[0].school
}

test "a run of seeds deals each cell of the opening cloud once, wherever the run begins" {
  level = each(1..=9)
  first = each(0, -7, Int.min_value(), Int.max_value() - 100)
  haunts = levels[level - 1].sea.haunts
  starts = List.filled_by(haunts.size, i => start_of(Deal { level, seed: first + i }))
  expect Set.of(starts.filter_map(start => start)) == haunts
}

test "a link gives back the deal that it was made from" (deal: Deal) {
  [_, level, _, seed] = deal.query().replace("&", "=").split('=').list() else panic("no link")
  expect Deal.from_query(level, seed) == deal
}
