// Days and streaks, as the page shows them. Each test begins just after 09:00 UTC on 1 March 2027,
// which is the day of Sea 60.
import test_tabs { BrowserTab, css, open_blank_tab, wait }
import ./helpers { Player }
import ./rules/listing { SeaNumber }

with test_tabs

fn small_tab() -> BrowserTab {
  tab = open_blank_tab()
  tab.resize(700, 480)
  tab
}

fn open_sea(tab: BrowserTab, number: SeaNumber) -> Player {
  tab.visit("/?sea={number}")
  Player.at(tab, :sea(number))
}

// A hidden tab draws no frames, so a long wait is quick.
fn leave_for(tab: BrowserTab, span: Duration) {
  tab.hide()
  wait(span)
  tab.show()
}

fn streak_at_ending(tab: BrowserTab) -> List<Text> { tab.texts(css(".ending .streak")) }

test "only a hunt that wins its day shows the streak at its end" {
  set_time_limit(300s)
  tab = small_tab()
  open_sea(tab, 61).catch_unaided(:sea(61))
  expect streak_at_ending(tab).is_empty()

  player = open_sea(tab, 60)
  tab.click("Hint")
  player.catch_unaided(:sea(60))
  expect streak_at_ending(tab).is_empty()

  tab.click("Hunt again")
  player.catch_unaided(:sea(60))
  expect streak_at_ending(tab) == ["Streak: 1"]

  // The ending keeps up with the date, and a hunt that's begun on a later day wins nothing here.
  leave_for(tab, 48h)
  expect streak_at_ending(tab) == ["Streak: 0"]
  tab.click("Hunt again")
  player.catch_unaided(:sea(60))
  expect streak_at_ending(tab).is_empty()
}

test "a hunt in tomorrow's sea doesn't win tomorrow by lasting until then" {
  set_time_limit(120s)
  tab = small_tab()
  player = open_sea(tab, 61)
  leave_for(tab, 16h)
  player.catch_unaided(:sea(61))
  expect streak_at_ending(tab).is_empty()
}

test "two tabs that are open at once add to the same record" {
  set_time_limit(300s)
  first = open_sea(small_tab(), 60)
  leave_for(first.tab, 24h)
  second = open_sea(small_tab(), 61)
  second.catch_unaided(:sea(61))
  expect streak_at_ending(second.tab) == ["Streak: 1"]
  first.catch_unaided(:sea(60))
  expect streak_at_ending(first.tab) == ["Streak: 2"]
  expect streak_at_ending(second.tab) == ["Streak: 2"]
}
