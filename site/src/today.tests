// Days and streaks, as the page shows them. Each test begins just after 09:00 UTC on 1 March 2027,
// which is the day of Sea 60.
import clock { FakeClock }
import test_tabs { BrowserTab, css, wait }
import time
import ./helpers {
  Player, blank_tab, first_moves_in_sea_60, last_moves_in_sea_60, small_window, streak_at_ending,
}
import ./rules/listing { SeaNumber }
import ./rules/seas { numbered_sea }

with test_tabs

// A hidden tab draws no frames, so a long wait is quick.
fn leave_for(tab: BrowserTab, span: Duration) {
  tab.hide()
  wait(span)
  tab.show()
}

fn leave_until(tab: BrowserTab, moment: Str) {
  leave_for(tab, (time.parse(moment) else panic("not a time")) - Clock.now())
}

// What Hunts says of today's sea: its name, its best stars and the streak.
fn offer(tab: BrowserTab) -> (Text, Int, Text) {
  tab.click("Hunts")
  name = tab.texts(css(".today b + span")).join("")
  found = (name, tab.count(css(".today .won")), tab.texts(css(".today .streak")).join(""))
  tab.press("escape")
  found
}

fn open_todays_sea(tab: BrowserTab, number: SeaNumber) -> Player {
  tab.click("Hunts")
  tab.click(css(".today"))
  expect tab.texts(css("h2")) == ["Sea {number}"]
  Player.at(tab, :sea(number))
}

test "only a hunt that wins its day shows the streak at its end" {
  set_time_limit(300s)
  tab = blank_tab(small_window)
  Player.visiting(tab, :sea(61)).catch_unaided(:sea(61))
  expect streak_at_ending(tab).is_empty()

  player = Player.visiting(tab, :sea(60))
  tab.click("Hint")
  player.catch_unaided(:sea(60))
  expect streak_at_ending(tab).is_empty()

  tab.click("Hunt again")
  player.catch_unaided(:sea(60))
  expect streak_at_ending(tab) == ["Streak: 1"]

  // The ending keeps up with the date, and a hunt that's begun on a later day wins nothing here.
  leave_for(tab, 48h)
  expect streak_at_ending(tab) == ["Streak: 0"]
  tab.click("Hunt again")
  player.catch_unaided(:sea(60))
  expect streak_at_ending(tab).is_empty()
}

test "a hunt in tomorrow's sea doesn't win tomorrow by lasting until then" {
  set_time_limit(120s)
  tab = blank_tab(small_window)
  player = Player.visiting(tab, :sea(61))
  leave_for(tab, 16h)
  player.catch_unaided(:sea(61))
  expect streak_at_ending(tab).is_empty()
}

test "two tabs that are open at once add to the same record" {
  set_time_limit(300s)
  first = Player(:sea(60), window: small_window)
  leave_for(first.tab, 24h)
  second = Player(:sea(61), window: small_window)
  second.catch_unaided(:sea(61))
  expect streak_at_ending(second.tab) == ["Streak: 1"]
  first.catch_unaided(:sea(60))
  expect streak_at_ending(first.tab) == ["Streak: 2"]
  expect streak_at_ending(second.tab) == ["Streak: 2"]
}

test "today goes by the player's own time zone" {
  (zone, number) = each(("Europe/London", 60), ("Pacific/Honolulu", 59))
  tab = blank_tab(small_window)
  tab.set_time_zone(zone)
  tab.visit("/")
  expect offer(tab) == ("Sea {number}", 0, "Streak: 0")
  _ = open_todays_sea(tab, number)
}

// This is noon on 1 January 2028.
test "the numbers run on past the first year" with Clock = FakeClock { ms: 1_830_340_800_000 } {
  tab = blank_tab(small_window)
  tab.set_time_zone("Europe/London")
  tab.visit("/")
  _ = open_todays_sea(tab, 366)
}

// This is noon on 31 December 2026.
test "the day before Sea 1 is Sea 9999" with Clock = FakeClock { ms: 1_798_718_400_000 } {
  tab = blank_tab(small_window)
  tab.set_time_zone("Europe/London")
  tab.visit("/")
  _ = open_todays_sea(tab, 9999)
}

test "Hunts draws today's map, and turns to the next at the player's own midnight" {
  tab = blank_tab(small_window)
  tab.set_time_zone("Pacific/Honolulu")
  tab.visit("/")
  tab.set_frame_rate(1)
  tab.click("Hunts")
  for (moment, number) in [("2027-03-01T09:59:59Z", 59), ("2027-03-01T10:00:01Z", 60)] {
    leave_until(tab, moment)
    sea = numbered_sea(number).sea
    expect tab.name_of(css(".today")) == "Today's sea, Sea {number}, 0 stars, Streak: 0"
    expect tab.count(css(".today circle")) == sea.cells().size
    expect tab.count(css(".today circle.haunt")) == sea.haunts.size
  }
}

test "a streak grows by one a day, lasts through the next, and then is lost" {
  set_time_limit(300s)
  tab = blank_tab(small_window)
  player = Player.visiting(tab, :sea(60))
  while not tab.is_visible("Hunt again") { tab.press("c") }
  expect streak_at_ending(tab).is_empty() and offer(tab) == ("Sea 60", 0, "Streak: 0")
  tab.click("Hunt again")
  player.catch_unaided(:sea(60))
  expect streak_at_ending(tab) == ["Streak: 1"] and offer(tab) == ("Sea 60", 3, "Streak: 1")

  leave_for(tab, 24h)
  for _ in 0..2 {
    open_todays_sea(tab, 61).catch_unaided(:sea(61))
    expect streak_at_ending(tab) == ["Streak: 2"] and offer(tab) == ("Sea 61", 3, "Streak: 2")
  }

  leave_for(tab, 24h)
  tab.reload()
  expect offer(tab) == ("Sea 62", 0, "Streak: 2")
  leave_for(tab, 24h)
  expect offer(tab) == ("Sea 63", 0, "Streak: 0")
  open_todays_sea(tab, 63).catch_unaided(:sea(63))
  expect streak_at_ending(tab) == ["Streak: 1"] and offer(tab) == ("Sea 63", 3, "Streak: 1")
}

test "stars won early don't win the day, and a hunt that passes midnight does" {
  set_time_limit(300s)
  tab = blank_tab(small_window)
  hinted = Player.visiting(tab, :sea(60))
  tab.click("Hint")
  hinted.catch_unaided(:sea(60))
  Player.visiting(tab, :sea(61)).catch_unaided(:sea(61))
  expect offer(tab) == ("Sea 60", 2, "Streak: 0")

  leave_until(tab, "2027-03-02T23:59:00Z")
  expect offer(tab) == ("Sea 61", 3, "Streak: 0")
  player = open_todays_sea(tab, 61)
  leave_until(tab, "2027-03-03T00:01:00Z")
  expect tab.texts(css("h2")) == ["Sea 61"]
  player.catch_unaided(:sea(61))
  expect tab.texts(css("h2")) == ["Sea 61 A mouthful of herring"]
  expect streak_at_ending(tab) == ["Streak: 1"] and offer(tab) == ("Sea 62", 0, "Streak: 1")
}

// This is noon on 28 February 2027.
test "a hunt that comes back after midnight can win only the day that it was begun on"
    with Clock = FakeClock { ms: 1_803_816_000_000 } {
  set_time_limit(300s)
  (begun_at, streak) = each(("2027-02-28T23:00:00Z", 0), ("2027-03-01T23:00:00Z", 1))
  tab = blank_tab(small_window)
  tab.visit("/")
  leave_until(tab, begun_at)
  player = Player.visiting(tab, :sea(60), seed: 0)
  player.play(first_moves_in_sea_60)
  leave_for(tab, 2h)
  tab.reload()
  player.play(last_moves_in_sea_60)
  expect player.stars_shown() == 3
  expect streak_at_ending(tab).size == streak and offer(tab).2 == "Streak: {streak}"
}
