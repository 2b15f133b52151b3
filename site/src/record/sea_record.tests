import ../rules/calendar { sea_of }
import ../salvage { Damage, shuffled_items }

// 1 March 2027, which is the day of Sea 60.
const march_1 = 20_878

fn record_of(catches: [(SeaNumber, Stars, Day?)]) -> SeaRecord {
  var record = SeaRecord()
  for (sea, stars, won_day) in catches { record.add(sea, stars, won_day) }
  record
}

fn win_on(day: Day) -> (SeaNumber, Stars, Day?) { (sea_of(day), 1, day) }

// The days are counted from 1 March.
fn streak_after(wins: [Int], today: Int) -> Int {
  record_of(wins.map(day => win_on(march_1 + day))).streak(march_1 + today)
}

test streak_after {
  [], 0           => 0
  [0], 0          => 1
  [0, 0], 0       => 1
  [0, 1], 2       => 2
  [0, 1], 3       => 0
  [0, 1, 3], 3    => 1
  [2, 0, 1], 2    => 3
  [0, 1, 2], 1    => 2
  [5], 0          => 0
  [-60, -59], -59 => 2
  [0], 9999       => 0
}

test "a sea keeps its best stars, and stars alone win no day" {
  record = record_of([(60, 1, none), (60, 3, none), (60, 2, none)])
  expect record.best_stars(60) == 3 and record.best_stars(61) == 0
  expect record.won_days.is_empty()
}

// There are few of these, so that a bad item often names a sea that has a good one.
type FewSeas = Int where 1 <= it <= 4

test "whatever bad items are among them, just the good stars and days are read" (
  stars: List<(FewSeas, Stars)>,
  days: List<Day>,
  bad_stars: List<(FewSeas, Damage)>,
  bad_days: List<Damage>,
  seed: Int,
) {
  sea_items = shuffled_items(
    stars.map(((sea, won)) => "[{sea},{won}]"),
    bad_stars.flat_map(((sea, bad)) => {
      ["[{sea},{bad.outside(0, 3)}]", "[{bad.outside(1, 9999)},3]", bad.outside(0, 0), "[{sea}]"]
    }),
    seed,
  )

  day_items = shuffled_items(
    days.map(day => "{day}"),
    bad_days.map(bad => bad.outside(-719_528, 2_932_896)),
    seed,
  )

  record = SeaRecord.read("\{\"best_by_sea\":[{sea_items}],\"won_days\":[{day_items}]}")
    else panic("the whole record was lost")
  expect record.won_days == Set.of(days.map(day => Int(day)))
  expect Set.of(record.best_by_sea.keys()) == Set.of(stars.map(((sea, _)) => SeaNumber(sea)))
  expect stars.all(
    ((sea, won)) => record.best_stars(sea) >= won and stars.has((sea, record.best_stars(sea)))
  )
}

test "if one of its two lists is bad, the other is still read" (bad: Damage) {
  list = bad.outside(0, 0)
  expect SeaRecord.read("\{\"best_by_sea\":{list},\"won_days\":[5]}")?.streak(5) == 1
  expect SeaRecord.read("\{\"best_by_sea\":[[5,2]],\"won_days\":{list}}")?.best_stars(5) == 2
}

test "a record reads back as it was saved" (
  catches: List<(SeaNumber, Stars, Day?)>,
  wins: List<Day>,
) {
  record = record_of(catches + wins.map(win_on))
  expect SeaRecord.read(json.encode(record)) == record
}

expect SeaRecord.read(each("", "nonsense", "null", "[]", `{"won_days":[5]`)) is none
