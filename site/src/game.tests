// The stars that a hunt earns, and what starting over forgets.
import test_tabs
import ./helpers { Player, small_window }
import ./rules/cell { Cell }

with test_tabs

test "a hint costs the third star" {
  player = Player(:level(1), seed: 1)
  player.tab.click("Hint")
  player.win_in_the_north()
  expect player.stars_shown() == 2
}

test "the third star is won on par, and lost one turn over it" {
  (wasted, stars) = each((5, 3), (6, 2))
  player = Player(:level(1), seed: 1)
  player.corner_in_the_north()
  for _ in 0..wasted { player.tab.click("Call") }
  player.pick(Cell(3, 0))
  expect player.stars_shown() == stars
}

test "starting over brings back the whole cloud and a full breath" {
  player = Player(:level(1), seed: 4)
  player.tab.click("Call")
  player.tab.click("Start over")
  expect player.news() == helpers.opening(11)
  expect player.reads(".breath span") == ["Breath for 14 turns", "0 taken, par 9"]
}

test "starting over forgets a hint, and the new school can be caught by its echoes alone" {
  set_time_limit(120s)
  player = Player(:level(9), seed: 0, window: small_window)
  player.tab.click("Hint")
  player.tab.click("Start over")
  player.catch_unaided(:level(9))
  expect player.stars_shown() == 3
  expect player.reads(".onward button") == ["Hunt again", "Next hunt"]
}
