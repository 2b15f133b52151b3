// Several pages that have the same hunt. Each test begins on 1 March 2027, the day of Sea 60.
import test_tabs { css, open_tab }
import ./helpers {
  Player, finish, first_moves_in_sea_60, last_moves_in_sea_60, messages, partway_through_sea_60,
}
import ./rules/cell { Cell }

with test_tabs

const as_left = "Your hunt in Sea 60 is as you left it."
const went_on = "That hunt went on elsewhere, so here's a new one."

fn pick_up_sea_60() -> Player { Player.at(open_tab("/"), :sea(60)) }

fn expect_page(player: Player, heading: Str, turns: Int, message: Text?) {
  expect player.reads("h2") == [heading]
  expect player.reads(".breath span")[1] == "{turns} taken, par 9"
  expect messages(player.tab) == if message is some(text) { [text] } else { List<Text>() }
}

test "Back shows the moves that were made since" {
  set_time_limit(300s)
  player = partway_through_sea_60()
  player.tab.visit("/?sea=60")
  player.play(last_moves_in_sea_60[..3])
  player.tab.back()
  expect_page(player, "Sea 60", 6, as_left)
  expect finish(player, moves: last_moves_in_sea_60[3..]) == (3, ["Streak: 1"])
  expect player.tab.value("Move") == "10"
}

test "a hint in one tab counts in the other" {
  set_time_limit(300s)
  first = partway_through_sea_60()
  second = pick_up_sea_60()
  first.tab.click("Hint")
  second.play(last_moves_in_sea_60[..1])
  expect second.turns_taken() == 4
  first.tab.reload()
  expect_page(first, "Sea 60", 4, as_left)
  expect finish(each(first, second), moves: last_moves_in_sea_60[1..]) == (2, [])
}

test "a tab that's behind catches up when it's shown, or else in place of a hint" {
  set_time_limit(300s)
  is_hidden = each(false, true)
  first = partway_through_sea_60()
  second = pick_up_sea_60()
  second.tab.click("Lunge")
  if is_hidden { second.tab.hide() }
  first.play(last_moves_in_sea_60[..3])
  expect second.turns_taken() == 3

  if is_hidden { second.tab.show() } else { second.tab.click("Hint") }
  expect_page(second, "Sea 60", 6, as_left)
  expect second.news() == first.news() and second.tool() == "Swim"
  expect finish(second, moves: last_moves_in_sea_60[3..]) == (3, ["Streak: 1"])
}

test "a move in a hunt that has ended elsewhere deals a new one, and leaves the kept hunt alone" {
  set_time_limit(300s)
  goes_on = each(false, true)
  first = partway_through_sea_60()
  second = pick_up_sea_60()
  first.play(last_moves_in_sea_60)
  if goes_on {
    first.tab.visit("/?level=1&seed=4")
    first.play([:call])
  }

  second.play([:swim(Cell(2, 5))])
  expect_page(second, "Sea 60", 0, went_on)
  third = Player.at(open_tab("/"), :level(1))
  if goes_on {
    expect_page(third, "Hunt 1 The Cove", 1, "Your hunt in The Cove is as you left it.")
  } else {
    expect first.reads("h2") == ["Sea 60 A mouthful of herring"]
    expect_page(third, "Hunt 1 The Cove", 0, none)
  }
}

test "two tabs that were dealt the same link have different hunts" {
  set_time_limit(300s)
  first = Player.at(open_tab("/?sea=60&seed=0"), :sea(60))
  second = Player.at(open_tab("/?sea=60&seed=0"), :sea(60))
  first.tab.click("Hint")
  first.play(first_moves_in_sea_60[..1])
  expect finish(second, moves: first_moves_in_sea_60 + last_moves_in_sea_60) == (3, ["Streak: 1"])
  expect_page(first, "Sea 60", 1, none)
  first.play(first_moves_in_sea_60[1..2])
  expect_page(first, "Sea 60", 2, none)
}
