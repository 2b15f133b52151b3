import test_tabs { css, open_blank_tab }
import ../helpers {
  Player, blank_tab, first_moves_in_sea_60, last_moves_in_sea_60, messages, small_window,
  streak_at_ending,
}

with test_tabs

test "a level keeps its best stars, and the next visit opens the first level that has none" {
  player = Player(:level(1), seed: 1)
  player.win_in_the_north()
  expect player.reads("hgroup p") == ["You knew just where they were, and caught them in 4 turns."]
  expect player.stars_shown() == 3

  player.tab.visit("/?level=1&seed=4")
  player.chase_east()
  expect player.stars_shown() == 1

  player.tab.visit("/")
  expect player.reads("h2") == ["Hunt 2 First Bubbles"]
  player.tab.click("Hunts")
  expect player.tab.is_visible("The Cove, 3 stars")
  expect player.tab.count(css(".grounds .won")) == 3
}

test "saved stars that can't be read count as none" {
  player = Player(:level(1), seed: 1)
  player.tab.store(:local, "herring-progress", `{"best_by_name":{"The Cove":7}}`)
  player.tab.visit("/")
  expect player.reads("h2") == ["Hunt 1 The Cove"]
}

// Today is 1 March 2027, which is day 20878.
test "a bad item in the saved seas costs no other star or day" {
  set_time_limit(300s)
  saved_text = each(
    `{"best_by_sea":[[59,3],[58,2],[7,4]],"won_days":[20876,20877]}`,
    `{"best_by_sea":[[59,3],[58,2],[0,1]],"won_days":[20876,20877]}`,
    `{"best_by_sea":[[59,3],[58,2]],"won_days":[20876,"x",20877]}`,
  )

  tab = open_blank_tab()
  tab.store(:local, "herring-seas", saved_text)
  player = Player.visiting(tab, :sea(60), seed: 0)
  tab.click("Hunts")
  expect player.reads(".today .streak") == ["Streak: 2"] and messages(tab).is_empty()
  tab.press("escape")

  player.play(first_moves_in_sea_60 + last_moves_in_sea_60)
  expect streak_at_ending(tab) == ["Streak: 3"]
  expect tab.stored(:local, "herring-seas")
    == `{"best_by_sea":[[59,3],[58,2],[60,3]],"won_days":[20876,20877,20878]}`
}

test "a bad item in the levels' stars costs no other level's" {
  set_time_limit(120s)
  tab = open_blank_tab()
  saved_text = `{"best_by_name":{"First Bubbles":3,"The Narrows":2,"Black Sound":4}}`
  tab.store(:local, "herring-progress", saved_text)
  player = Player.visiting(tab, :level(1), seed: 1)
  others = ["First Bubbles, 3 stars", "The Narrows, 2 stars", "Black Sound, 0 stars"]
  tab.click("Hunts")
  expect others.all(label => tab.is_visible(label)) and messages(tab).is_empty()
  tab.press("escape")

  player.win_in_the_north()
  tab.reload()
  tab.click("Hunts")
  expect others.all(label => tab.is_visible(label)) and tab.is_visible("The Cove, 3 stars")
}

test "after the ninth level comes today's sea, and a sea's stars are kept apart" {
  set_time_limit(300s)
  tab = blank_tab(small_window)

  // This is how the game saved stars before it had numbered seas.
  eight_stars = `{"best_by_name":{"The Cove":1,"First Bubbles":1,"The Drop-off":1,"Seal Rock":1,`
    + `"The Narrows":1,"Three Fingers":1,"The Skerries":1,"Black Sound":1}}`
  tab.store(:local, "herring-progress", eight_stars)
  tab.visit("/")
  expect tab.texts(css("h2")) == ["Hunt 9 The Outer Bank"]
  Player.at(tab, :level(9)).catch_unaided(:level(9))
  tab.click("Next hunt")
  expect tab.texts(css("h2")) == ["Sea 60"]
  tab.visit("/")
  expect tab.texts(css("h2")) == ["Sea 60"]

  player = Player.visiting(tab, :sea(3))
  player.catch_unaided(:sea(3))
  expect player.stars_shown() == 3
  tab.click("Hunts")
  expect tab.is_visible("The Drop-off, 1 star") and tab.count(css(".grounds .won")) == 8 + 3
}
