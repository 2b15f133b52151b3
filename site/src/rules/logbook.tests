// 1 March 2027, which is the day of Sea 60.
const march_1 = 20_878

fn logbook_of(entries: [Entry]) -> Logbook {
  var logbook = Logbook()
  for entry in entries { logbook.add(entry) }
  logbook
}

fn win_on(day: Day) -> Entry {
  Entry { sea: sea_of(day), begun_on: day, stars: 1, has_had_hint: false }
}

// The days are counted from 1 March.
fn streak_after(wins: [Int], today: Int) -> Int {
  logbook_of(wins.map(day => win_on(march_1 + day))).streak(march_1 + today)
}

test streak_after {
  [], 0           => 0
  [0], 0          => 1
  [0, 0], 0       => 1
  [0, 1], 2       => 2
  [0, 1], 3       => 0
  [0, 1, 3], 3    => 1
  [2, 0, 1], 2    => 3
  [0, 1, 2], 1    => 2
  [5], 0          => 0
  [-60, -59], -59 => 2
  [0], 9999       => 0
}

test "a loss, a hint, another sea or another day wins nothing" {
  win = win_on(march_1)
  entry = each(
    Entry { ..win, stars: 0 },
    Entry { ..win, stars: 2, has_had_hint: true },
    Entry { ..win, sea: 61 },
    Entry { ..win, begun_on: march_1 + 1 },
  )

  expect win.sea == 60 and logbook_of([entry]).won_days.is_empty()
}

test "a sea keeps its best stars" {
  logbook = logbook_of([1, 3, 2].map(stars => Entry { ..win_on(march_1), stars }))
  expect logbook.best(60) == 3 and logbook.best(61) == 0
}
