// The Cove's cells, as (column, row). The whale is at (0,2), and the haunts are in brackets.
//
//            (1,0)  (2,0)  [3,0]
//        (0,1)  (1,1)  [2,1]  [3,1]  [4,1]
//    (-1,2) (0,2)  (1,2)  [2,2]  [3,2]  [4,2]  (5,2)
//        (-1,3) (0,3)  [1,3]  [2,3]  [3,3]
//            (-1,4) (0,4)  [1,4]
import test_tabs { css, open_tab }
import ./helpers { Player, settle, small_window }
import ./picture/layout { Point, center_of }
import ./rules/cell { Cell }

with test_tabs

fn move_to(player: Player, cell: Cell, has_mouse: Bool) {
  if has_mouse { return player.pick(cell) }
  player.tap(cell)
  player.tap(cell)
}

test "README.md's first hunt plays as it says, with a mouse or a finger" {
  set_time_limit(120s)
  has_mouse = each(true, false)
  player = Player(:level(1), seed: 1)
  expect player.reads("h2") == ["Hunt 1 The Cove"] and player.news() == helpers.opening(11)
  player.tab.click("Call")
  expect player.news() == "The echo was near. They're in one of 3 cells."
  move_to(player, Cell(1, 1), has_mouse)
  player.tab.click("Call")
  expect player.news() == "The echo was near. You know just where they are."
  expect player.tool() == "Lunge"
  settle()
  ring = player.color_at(center_of(Cell(3, 0)) + Point { x: 38.0 })
  expect ring.r > 240 and ring.b < 110
  move_to(player, Cell(3, 0), has_mouse)
  expect player.reads("hgroup p") == ["You knew just where they were, and caught them in 4 turns."]
  expect player.stars_shown() == 3 and player.tab.is_visible("Next hunt")
}

test "the first screen counts the cloud's cells by their echoes" {
  player = Player(:level(1), seed: 0)
  expect player.reads("h2") == ["Hunt 1 The Cove"]
  expect player.news() == helpers.opening(11)
  expect player.reads(".forecast b") == ["3 near", "8 middling", "0 far"]
  expect player.reads(".breath span") == ["Breath for 14 turns", "0 taken, par 9"]
  expect player.glowing_cells(Cell(0, 2)) == player.sea.haunts.keys()
}

test "a call keeps the cells that fit its echo, and moves them a step away" {
  player = Player(:level(1), seed: 4)
  player.tab.click("Call")
  expect player.news() == "The echo was near. They're in one of 3 cells."
  expect player.glowing_cells(Cell(0, 2)) == [Cell(3, 0), Cell(3, 2), Cell(2, 3)]
  expect player.reads(".forecast b") == ["0 near", "3 middling", "0 far"]
  expect player.reads(".breath span") == ["Breath for 13 turns", "1 taken, par 9"]
  expect player.tab.count(css(".breath i.spent")) == 1
  expect player.tab.count(css(".breath i.spare")) == 5
}

test "on a phone, the sea and every move are on the first screen" {
  player = Player(:level(9), seed: 0, window: (375, 700))
  expect not player.tab.overflows_horizontally(css("html"))
  lunge = player.tab.bounding_box("Lunge")
  expect lunge.y + lunge.height <= 700.0
}

test "the rules explain the seas and the streak" {
  tab = open_tab("/")
  tab.click("Rules")
  expect tab.has_text(css(".rules"), "9999 numbered seas")
  expect tab.has_text(css(".rules"), "with no hint, in a hunt begun that day")
}

test "the page stays muted after a reload" {
  player = Player(:level(1), seed: 0)
  player.tab.click("Mute")
  player.tab.reload()
  expect player.tab.is_visible("Unmute")
}

test "clicking about at random breaks nothing" {
  set_time_limit(180s)
  Player(:level(3), seed: 7, window: small_window).tab.run_random_steps(40)
}

test "in a short window, the hint is still in view" {
  hint = Player(:level(7), seed: 0, window: (1366, 660)).tab.bounding_box("Hint")
  expect hint.y + hint.height <= 660.0
}
