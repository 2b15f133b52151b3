// Hunts, the dialog that offers the levels and the seas. today.tests covers today's sea there.
import test_tabs { css }
import ./helpers { Player, blank_tab, small_window }

with test_tabs

test "a win leads to the next level, and the chart to any" {
  player = Player(:level(1), seed: 1)
  player.win_in_the_north()
  player.tab.click("Next hunt")
  expect player.reads("h2") == ["Hunt 2 First Bubbles"] and player.tab.address() == "/"
  player.tab.click("Hunts")
  player.tab.click("Black Sound, 0 stars")
  expect player.reads("h2") == ["Hunt 8 Black Sound"]
  expect player.news() == helpers.opening(60)
}

test "closing the chart leaves the hunt as it was" {
  player = Player(:level(1), seed: 1)
  player.tab.click("Call")
  player.tab.click("Hunts")
  player.tab.press("escape")
  expect player.reads("h2") == ["Hunt 1 The Cove"] and player.turns_taken() == 1
}

test "Any sea picks one at random" {
  tab = blank_tab(small_window)
  tab.visit("/")
  var headings = Set<Text>()
  for _ in 0..4 {
    tab.click("Hunts")
    tab.click("Any sea")
    headings.add(tab.texts(css("h2")).join(""))
  }

  expect headings.size == 4 and headings.all(heading => heading.starts_with("Sea "))
}

test "on a phone, Hunts fits across the screen" {
  tab = Player(:level(1), seed: 0, window: (340, 700)).tab
  tab.click("Hunts")
  expect not tab.overflows_horizontally(css("dialog, .seas button"))
}
