import ./rules/cell { Cell }

// Where the school began, which the story tells once enough calls have ended the hunt.
fn start_of(deal: Deal) -> Cell? {
  var hunt = deal.begin()
  while hunt.outcome is none { hunt.play(:call) }
  (try hunt.story())[0].school
}

test "a run of seeds deals each cell of the opening cloud once, wherever the run begins" {
  ground = each(List.filled_by(9, i => Ground.level(i + 1)) + [Ground.sea(1), :sea(60), :sea(9999)])
  first = each(0, -7, Int.min_value(), Int.max_value() - 100)
  haunts = level_of(ground).sea.haunts
  starts = List.filled_by(haunts.size, i => start_of(Deal { ground, seed: first + i }))
  expect Set.of(starts.filter_map(start => start)) == haunts
}

test "a link gives back the deal that it was made from" (deal: Deal) {
  [name, number, _, seed] = deal.query().replace("&", "=").split('=').list() else panic("no link")
  level = if name == "?level" { some(number) } else { none }
  sea = if name == "?sea" { some(number) } else { none }
  expect Deal.from_query(level, sea, seed) == deal
}

test "a sea that isn't a whole number from 1 to 9999 is ignored" {
  sea = each("0", "10000", "x", "", "-60", "60.5", "6e1", "99999999999999999999")
  expect Deal.from_query(none, sea, "5") is none
}

test "a sea's link with no seed, or a bad one, deals at random" {
  seed: Str? = each(none, some("x"), some(""), some("1.5"))
  deals = List.filled_by(5, _ => Deal.from_query(none, "60", seed))
  expect deals.all(deal => deal?.ground == Ground.sea(60))
  expect Set.of(deals.map(deal => deal?.seed)).size > 1
}

test "a level without a seed is no link, so it doesn't win over a sea" {
  expect Deal.from_query("3", "60", none)?.ground == Ground.sea(60)
}

// Whether the query suits a hunt on level 3, and one in Sea 3. Both have seed 7.
fn suited(level: Str?, sea: Str?, seed: Str?) -> List<Bool> {
  [Ground.level(3), :sea(3)].map(ground => Deal { ground, seed: 7 }.suits_query(level, sea, seed))
}

test "a kept hunt suits no valid link, a link with its very seed, and its sea with no seed" {
  expect suited(each(none, some("3"), some("4")), each(none, some("0")), none) == [true, true]
  expect suited(none, none, "8") == [true, true]
  expect suited("3", each(none, some("3")), "7") == [true, false]
  expect suited(none, "3", each(none, some("x"), some("7"))) == [false, true]
  expect suited("3", "3", none) == [false, true]
  expect suited("3", none, "8") == [false, false] and suited(none, "3", "8") == [false, false]
  expect suited("4", "3", "7") == [false, false] and suited(none, "4", none) == [false, false]
}
