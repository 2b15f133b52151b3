import ./rules/cell { Cell }
import ./rules/sea { Sea }

// 1 March 2027, which is the day of Sea 60.
const march_1 = 20_878

// A gamble on the end of a short channel, with the school in this column.
fn gamble(school: Int) -> Hunt {
  var hunt = Hunt(Sea.from_map("W o o"), Cell(school, 0), breath: 5, curtains: 0)
  hunt.play(:lunge(Cell(2, 0)))
  hunt
}

test "a catch wins its day, and a loss, a hint, another place or another day wins nothing" {
  win = Outing {
    id: "",
    deal: Deal { ground: :sea(60), seed: 0 },
    begun_on: march_1,
    hunt: gamble(2),
  }

  other = each(
    Outing { ..win, hunt: gamble(1) },
    Outing { ..win, hunt: win.deal.begin() },
    Outing { ..win, has_had_hint: true },
    Outing { ..win, deal: Deal { ground: :sea(61), seed: 0 } },
    Outing { ..win, deal: Deal { ground: :level(1), seed: 0 } },
    Outing { ..win, begun_on: march_1 + 1 },
  )

  expect win.won_day() == march_1 and other.won_day() is none
}
