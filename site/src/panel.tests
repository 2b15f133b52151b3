// The echo counts, the warning under the Call button, and the line under the tools.
import random
import test_tabs { css }
import ./deal { Deal }
import ./helpers { Player, settle, small_window }
import ./rules/cell { Cell }
import ./rules/hunt { Hunt }
import ./rules/position { Move }
import ./rules/random_play { random_move }

with test_tabs

test "each echo's count is labeled with its range" {
  expect Player(:level(1), seed: 1).reads(".forecast small")
    == ["0–2 steps", "3–4 steps", "5+ steps"]
}

fn instructions_for(player: Player, tool: Str) -> Text {
  player.tab.click(tool)
  player.reads(".tools p").join("")
}

test "the line under the tools says how to use each, or why it can't be used" {
  set_time_limit(120s)
  player = Player(:level(1), seed: 1)
  expect instructions_for(player, "Swim")
    == "Pick a cell up to two steps away. It takes a turn, but doesn't startle them."
  expect instructions_for(player, "Curtain ×0") == "Your bubbles are spent."
  expect instructions_for(player, "Lunge")
    == "There's nothing to lunge at yet. You need a ringed, cornered cell within two steps."

  player.play([:call, :swim(Cell(1, 1)), :call])
  expect player.reads(".tools p")
    == ["Pick a ringed cell within two steps. You get only one lunge."]
  expect instructions_for(Player(:level(3), seed: 7), "Curtain ×3")
    == "Pick a cell to wall off its far side for 3 turns. Blowing a curtain takes no turn."
}

fn warning(player: Player) -> Text { player.reads(".peril").join("") }
fn is_call_red(player: Player) -> Bool { player.tab.count(css(".risky .call")) == 1 }

fn is_warning_red(player: Player) -> Bool {
  warning(player) != "" and player.tab.count(css(".peril.calm")) == 0
}

test "a call that could lose the school has a warning and a red arrow" {
  player = Player(:level(3), seed: 1)
  expect player.reads(".peril").join("") == ""
  player.tab.click("Call")
  expect player.reads(".peril") == ["A call now will lose them to the deep."]
  settle()
  arrow = player.color_between(Cell(5, 0), Cell(6, 0))
  expect arrow.r > 240 and arrow.g < 110
}

test "the warning counts the cells at risk" {
  expect Player(:level(7), seed: 0).reads(".peril") == ["1 cell would flee into the deep."]
}

test "the Skerries alone opens by warning against a call" {
  level = each(1..=9)
  player = Player(:level(level), seed: 2, window: small_window)
  expect player.news()
    == if level == 7 {
      "The school hides in one of 25 glowing cells. A call from here could lose them."
    } else {
      helpers.opening(player.sea.haunts.size)
    }
}

test "while a curtain is previewed, the warning counts the call after it" {
  player = Player(:level(7), seed: 19)
  player.play([:call, :swim(Cell(0, 4)), :blow(Cell(4, 0))])
  expect warning(player) == "3 cells would flee into the deep."
  player.hover(Cell(2, 6))
  expect warning(player) == "After this move, 2 cells would flee into the deep."
  player.tab.hover("Call")
  expect warning(player) == "3 cells would flee into the deep."
}

test "a preview changes the warning, but not the Call button's red" {
  set_time_limit(120s)
  player = Player(:level(3), seed: 1)
  player.play([:call, :swim(Cell(1, 2))])
  player.tab.click("Curtain ×3")
  player.tap(Cell(5, 2))
  expect warning(player) == "After this move, a call would be safe."
  expect is_call_red(player)

  player.tap(Cell(5, 2))
  player.play([:call, :call])
  expect warning(player) == ""
  player.hover(Cell(2, 2))
  expect warning(player) == "After this move, 5 cells would flee into the deep."
  expect not is_call_red(player)
  expect red_arrows(player) == 5
}

test "the keys preview the warning too" {
  player = Player(:level(7), seed: 0)
  for key in ["b", "right"] { player.tab.press(key) }
  expect warning(player) == "After this move, 1 cell would flee into the deep."
}

const last_breath = "This is your last breath. Only a lunge can catch them."

test "good news is calm, and a real warning is red" {
  player = Player(:level(5), seed: 0)
  player.play([:call])
  player.hover(Cell(2, 1))
  expect warning(player) == "After this move, a call would be safe." and not is_warning_red(player)
  player.tab.hover("Call")
  expect warning(player) == "1 cell would flee into the deep." and is_warning_red(player)
}

test "on the last breath, the warning says so whatever is previewed, and a swim is still allowed" {
  set_time_limit(120s)
  player = Player(:level(5), seed: 0)
  player.play([:call])
  for _ in 0..6 { player.play([:swim(Cell(4, 2)), :swim(Cell(3, 2))]) }
  player.tab.hover("Call")
  expect warning(player) == last_breath and is_warning_red(player)
  for move in [Move.blow(Cell(2, 1)), :swim(Cell(2, 1))] {
    player.press_key_for(move)
    player.hover(Cell(2, 1))
    expect warning(player) == last_breath and is_warning_red(player)
  }

  player.pick(Cell(2, 1))
  expect player.reads("h2") == ["The Narrows Out of breath"]
}

test "with two turns left, a curtain's preview can promise a safe call, but a swim's can't" {
  set_time_limit(120s)
  player = Player(:level(5), seed: 0)
  player.play([:call])
  for _ in 0..4 { player.play([:swim(Cell(4, 2)), :swim(Cell(3, 2))]) }
  player.play([:swim(Cell(4, 2)), :swim(Cell(4, 1)), :swim(Cell(3, 2))])
  expect player.reads(".breath span")[0] == "Breath for 2 turns"
  expect warning(player) == "1 cell would flee into the deep."
  player.hover(Cell(2, 1))
  expect warning(player) == ""
  player.press_key_for(:blow(Cell(1, 1)))
  player.hover(Cell(1, 1))
  expect warning(player) == "After this move, a call would be safe."
}

test "a double click on Call stops short of the last breath" {
  set_time_limit(120s)
  player = Player(:level(1), seed: 0)
  player.play(List.filled(12, Move.call))
  expect not is_call_red(player) and warning(player) == ""
  player.tab.double_click("Call")
  expect player.turns_taken() == 13 and is_call_red(player)
  player.tab.click("Call")
  expect player.reads("h2") == ["The Cove Out of breath"]
}

// Counts the red arrows on the canvas, by looking at each border between water and the deep.
fn red_arrows(player: Player) -> Int {
  settle()
  player.sea.deep.keys().sum(deep => deep.neighbors().count(cell => {
    if not player.sea.water.has(cell) { return false }
    color = player.color_between(cell, deep)
    color.r > 200 and color.g < 170
  }))
}

fn expect_warning_of_call_now(player: Player, arrows: Int, cloud_size: Int) {
  expect warning(player) == match arrows {
    0 => ""
    _ if arrows == cloud_size => "A call now will lose them to the deep."
    1 => "1 cell would flee into the deep."
    else => "{arrows} cells would flee into the deep."
  }
}

fn expect_warning_of_preview(player: Player, arrows: Int, arrows_before: Int) {
  expect warning(player) == match (arrows, arrows_before) {
    (0, 0) => ""
    (0, _) => "After this move, a call would be safe."
    (1, _) => "After this move, 1 cell would flee into the deep."
    else => "After this move, {arrows} cells would flee into the deep."
  }
}

test "on random hunts, the warning counts the red arrows, with a preview and without" {
  set_time_limit(300s)
  level = each(3, 5, 7, 9)
  var rng = random.new(level)
  deal = Deal { ground: :level(level), seed: rng.below(100) }
  player = Player(:level(level), seed: deal.seed)

  // A second copy of the hunt tells which moves are allowed, and wouldn't end it.
  var hunt = deal.begin()
  for _ in 0..20 {
    move = random_move(edit rng, hunt.position.whale)
    var next = copy hunt
    next.play(move) catch _ { continue }
    if next.outcome is not none { continue }

    arrows = red_arrows(player)
    expect_warning_of_call_now(player, arrows, hunt.position.cloud.cells.size)
    if move is :swim(cell) | :blow(cell) {
      player.press_key_for(move)
      if rng.below(2) == 0 { player.hover(cell) } else { player.tap(cell) }
      expect_warning_of_preview(player, red_arrows(player), arrows)
    }

    expect is_call_red(player) == (arrows > 0)
    player.play([move])
    hunt = next
  }
}

fn ends_hunt(take hunt: Hunt, move: Move) -> Bool {
  hunt.play(move)
  hunt.outcome is not none
}

test "all through random hunts, a swim or a call that could end one is warned of in red" {
  set_time_limit(300s)
  level = each(2, 5, 7)
  var rng = random.new(level)
  player = Player(:level(level), seed: 0, window: small_window)

  // There's a hunt for each school that the player might be after, and the first is the page's.
  var hunts =
    List.filled_by(player.sea.haunts.size, seed => Deal { ground: :level(level), seed }.begin())
  while hunts[0].outcome is none {
    move = random_move(edit rng, hunts[0].position.whale)
    if hunts[0].position.refusal(move) is not none { continue }
    if ends_hunt(hunts[0], move) and hunts[0].position.turns_left() > 1 { continue }

    expect is_call_red(player) == hunts.any(hunt => ends_hunt(hunt, :call))
    if move is :swim(cell) | :blow(cell) {
      player.press_key_for(move)
      player.hover(cell)
    }

    if hunts.any(hunt => ends_hunt(hunt, move)) { expect is_warning_red(player) }
    if warning(player).contains("safe") { expect not is_warning_red(player) }
    player.play([move])
    for edit hunt in hunts { hunt.play(move) }
    seen = copy hunts[0].position
    hunts.retain(hunt => hunt.position == seen)
  }

  expect player.reads("h2").join("").ends_with("Out of breath")
}
