// The warning under the Call button.
import test_tabs { css }
import ./helpers { Player }
import ./rules/cell { Cell }

with test_tabs

fn warning(player: Player) -> Text { player.reads(".peril").join("") }
fn is_call_red(player: Player) -> Bool { player.tab.count(css(".risky .call")) == 1 }

test "while a curtain is previewed, the warning counts the call after it" {
  player = Player(7, 19)
  player.play([:call, :swim(Cell(0, 4)), :blow(Cell(4, 0))])
  expect warning(player) == "3 cells would flee into the deep."
  player.hover(Cell(2, 6))
  expect warning(player) == "After this move, 2 cells would flee into the deep."
  player.tab.hover("Call")
  expect warning(player) == "3 cells would flee into the deep."
}

test "a preview changes the warning, but not the Call button's red" {
  set_time_limit(120s)
  player = Player(3, 1)
  player.play([:call, :swim(Cell(1, 2))])
  player.tab.click("Curtain ×3")
  player.tap(Cell(5, 2))
  expect warning(player) == "After this move, a call would be safe."
  expect is_call_red(player)

  player.tap(Cell(5, 2))
  player.play([:call, :call])
  expect warning(player) == ""
  player.hover(Cell(2, 2))
  expect warning(player) == "After this move, 5 cells would flee into the deep."
  expect not is_call_red(player)
}

test "the keys preview the warning too" {
  player = Player(7, 0)
  for key in ["b", "right"] { player.tab.press(key) }
  expect warning(player) == "After this move, 1 cell would flee into the deep."
}
