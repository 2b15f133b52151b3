import ./helpers { Damage, shuffled_entries }

// 1 March 2027, which is the day of Sea 60.
const march_1 = 20_878

fn logbook_of(entries: [Entry]) -> Logbook {
  var logbook = Logbook()
  for entry in entries { logbook.add(entry) }
  logbook
}

fn win_on(day: Day) -> Entry {
  Entry { sea: sea_of(day), begun_on: day, stars: 1, has_had_hint: false }
}

// The days are counted from 1 March.
fn streak_after(wins: [Int], today: Int) -> Int {
  logbook_of(wins.map(day => win_on(march_1 + day))).streak(march_1 + today)
}

test streak_after {
  [], 0           => 0
  [0], 0          => 1
  [0, 0], 0       => 1
  [0, 1], 2       => 2
  [0, 1], 3       => 0
  [0, 1, 3], 3    => 1
  [2, 0, 1], 2    => 3
  [0, 1, 2], 1    => 2
  [5], 0          => 0
  [-60, -59], -59 => 2
  [0], 9999       => 0
}

test "a loss, a hint, another sea or another day wins nothing" {
  win = win_on(march_1)
  entry = each(
    Entry { ..win, stars: 0 },
    Entry { ..win, stars: 2, has_had_hint: true },
    Entry { ..win, sea: 61 },
    Entry { ..win, begun_on: march_1 + 1 },
  )

  expect win.sea == 60 and logbook_of([entry]).won_days.is_empty()
}

test "a sea keeps its best stars" {
  logbook = logbook_of([1, 3, 2].map(stars => Entry { ..win_on(march_1), stars }))
  expect logbook.best(60) == 3 and logbook.best(61) == 0
}

// There are few of these, so that a bad entry often names a sea that has a good one.
type FewSeas = Int where 1 <= it <= 4

test "whatever bad entries are among them, just the good stars and days are read" (
  stars: List<(FewSeas, Stars)>,
  days: List<Day>,
  bad_stars: List<(FewSeas, Damage)>,
  bad_days: List<Damage>,
  seed: Int,
) {
  sea_entries = shuffled_entries(
    stars.map(((sea, won)) => "[{sea},{won}]"),
    bad_stars.flat_map(((sea, bad)) => {
      ["[{sea},{bad.outside(0, 3)}]", "[{bad.outside(1, 9999)},3]", bad.outside(0, 0), "[{sea}]"]
    }),
    seed,
  )

  day_entries = shuffled_entries(
    days.map(day => "{day}"),
    bad_days.map(bad => bad.outside(-719_528, 2_932_896)),
    seed,
  )

  logbook = Logbook.read("\{\"best_by_sea\":[{sea_entries}],\"won_days\":[{day_entries}]}")
    else panic("the whole record was lost")
  expect logbook.won_days == Set.of(days.map(day => Int(day)))
  expect Set.of(logbook.best_by_sea.keys()) == Set.of(stars.map(((sea, _)) => SeaNumber(sea)))
  expect stars.all(((sea, won)) => logbook.best(sea) >= won and stars.has((sea, logbook.best(sea))))
}

test "if one half of the record is bad, the other is still read" (bad: Damage) {
  half = bad.outside(0, 0)
  expect Logbook.read("\{\"best_by_sea\":{half},\"won_days\":[5]}")?.streak(5) == 1
  expect Logbook.read("\{\"best_by_sea\":[[5,2]],\"won_days\":{half}}")?.best(5) == 2
}

test "a logbook reads back as it was saved" (entries: List<Entry>, wins: List<Day>) {
  logbook = logbook_of(entries + wins.map(win_on))
  expect Logbook.read(json.encode(logbook)) == logbook
}

expect Logbook.read(each("", "nonsense", "null", "[]", `{"won_days":[5]`)) is none
