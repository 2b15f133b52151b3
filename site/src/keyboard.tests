import json
import test_tabs { css }
import ./bookmark { Bookmark }
import ./helpers { Player, small_window }
import ./rules/cell { Cell }
import ./rules/position { Move }

with test_tabs

test "a whole hunt can be played by keys, and its replay stepped through" {
  player = Player(:level(1), seed: 1)
  for key in ["c", "up", "enter", "c", "s", "l", "up", "right", "right", "right", "space"] {
    player.tab.press(key)
  }

  expect player.reads("hgroup p") == ["You knew just where they were, and caught them in 4 turns."]
  player.tab.press_in("Move", "left")
  expect player.reads(".replay p") == ["Turn 3: you call. The cloud has 1 cell."]
}

// The moves that these keys make, which the kept hunt tells.
fn moves_by(player: Player, keys: [Str]) -> List<Move> {
  for key in keys { player.tab.press(key) }
  json.decode<Bookmark>(player.tab.stored(:local, "herring-hunt") else panic("no move")).moves
}

test "Down zigzags south" {
  expect moves_by(Player(:level(1), seed: 1), ["down", "down", "enter"]) == [:swim(Cell(-1, 4))]
}

test "the aim stops at rock" {
  keys = ["b", "right", "right", "right", "right", "enter"]
  expect moves_by(Player(:level(4), seed: 0), keys) == [:blow(Cell(0, 3))]
}

test "holding the key down makes only one call" {
  player = Player(:level(1), seed: 1)
  player.tab.key_down("c")
  player.tab.key_repeat("c")
  player.tab.key_up("c")
  expect player.turns_taken() == 1
}

test "holding H asks for only one hint" {
  player = Player(:level(1), seed: 1)
  player.tab.key_down("h")

  // Another hint would put this preview away.
  player.hover(Cell(2, 2))
  player.tab.key_repeat("h")
  expect player.reads(".forecast b") == ["11 near", "0 middling", "0 far"]
}

fn acts_again_when_held(player: Player, key: Str) -> Bool {
  player.tab.click("Swim")
  player.tab.focus(css("canvas"))
  player.tab.key_down(key)

  // With a refusal on show and a cell aimed at, whatever any key does can be read on the page.
  player.pick(Cell(6, 2))
  player.hover(Cell(0, 2))
  before = player.tab.screen()
  player.tab.key_repeat(key)
  player.tab.key_up(key)
  player.tab.screen() != before
}

test "of all the keys, only the arrows go on acting while they're held" {
  set_time_limit(180s)
  player = Player(:level(3), seed: 7, window: small_window)
  keys = commands.map(command => Text(command.keys)) + ["enter", "space"]
  expect keys.filter(key => acts_again_when_held(player, key)) == ["up", "down", "left", "right"]
}

test "after a click on Call, an arrow and Enter swim and don't call again" {
  player = Player(:level(1), seed: 1)
  player.tab.click("Call")
  player.tab.press("right")
  player.tab.press("enter")
  expect player.turns_taken() == 2 and player.news() == "They're in one of 3 cells."
}

test "there are keys for the curtain and the hint" {
  player = Player(:level(1), seed: 1)
  player.tab.press("b")
  expect player.tool() == "Curtain ×0"
  player.tab.press("h")
  expect player.news() == "The old whale would call from here."
}

test "keys do nothing behind the rules, and work again once they're closed" {
  player = Player(:level(1), seed: 1)
  player.tab.click("Rules")
  expect player.reads("dialog h2") == ["How to hunt"]
  player.tab.press("c")
  player.tab.click("Close")
  player.tab.press("c")
  expect player.turns_taken() == 1
}
