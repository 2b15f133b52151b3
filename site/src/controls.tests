// app.tests has a map of the Cove. In the Drop-off, the whale begins at (-1,2), and the haunts in
// its row are (1,2) to (4,2), with the deep at (6,2).
import random
import test_tabs { css }
import ./deal { Deal }
import ./helpers { Player, settle, small_window }
import ./picture/layout { Point, center_of }
import ./rules/call { Echo }
import ./rules/position { Position }

with test_tabs

test "hovering previews a swim, and a click makes it without startling anything" {
  player = Player(:level(1), seed: 0)
  player.hover(Cell(2, 2))
  expect player.reads(".forecast b") == ["11 near", "0 middling", "0 far"]
  player.tab.hover("Call")
  expect player.reads(".forecast b") == ["3 near", "8 middling", "0 far"]

  player.pick(Cell(-1, 2))
  expect player.turns_taken() == 1
  expect player.reads(".forecast b") == ["0 near", "8 middling", "3 far"]
  expect player.glowing_cells(Cell(-1, 2)) == player.sea.haunts.keys()
}

test "a move that's refused says why, and costs nothing" {
  player = Player(:level(1), seed: 0)
  player.pick(Cell(3, 2))
  expect player.news() == "That's out of reach. You can go two steps, through water."
  player.tab.click("Curtain ×0")
  expect player.news() == helpers.opening(11)
  player.pick(Cell(2, 2))
  expect player.news() == "You have no curtains left."
  player.tab.click("Lunge")
  player.pick(Cell(2, 2))
  expect player.news() == "They'd slip away. Corner them against rock or a curtain first."
  expect player.turns_taken() == 0
}

test "each of the other refusals has its own sentence too" {
  set_time_limit(120s)
  player = Player(:level(3), seed: 7)
  tries: List<(Move, Text)> = [
    (:swim(Cell(-1, 2)), "You're already there."),
    (:swim(Cell(-1, 1)), "That isn't open water."),
    (:swim(Cell(6, 2)), "That's the deep. You can't hunt there."),
    (:blow(Cell(4, 2)), "Your bubbles carry only 4 steps."),
    (:blow(Cell(3, 2)), "A curtain rises, and will stand for 3 turns. They're in one of 14 cells."),
    (:blow(Cell(3, 2)), "You've just blown that curtain."),
    (:lunge(Cell(0, 2)), "They can't be there. Lunge at a glowing cell."),
  ]

  for (move, reply) in tries {
    player.play([move])
    expect player.news() == reply
  }

  expect player.reads(".breath span")[1] == "0 taken, par 11"
  expect player.reads(".tools button")[1] == "Curtain ×2"
}

fn shows_curtain(player: Player) -> Bool {
  settle()
  player.color_between(Cell(3, 2), Cell(4, 1)).r > 130
}

test "a curtain takes no turn, and is drawn for the three turns that the page says" {
  set_time_limit(120s)
  player = Player(:level(3), seed: 7)
  expect not shows_curtain(player)
  player.tab.click("Curtain ×3")
  player.pick(Cell(3, 2))
  expect player.news() == "A curtain rises, and will stand for 3 turns. They're in one of 14 cells."
  expect player.turns_taken() == 0 and player.tool() == "Curtain ×2"
  for _ in 0..3 {
    expect shows_curtain(player)
    player.tab.click("Call")
    expect player.reads(".forecast b") == ["0 near", "5 middling", "0 far"]
  }

  expect not shows_curtain(player)
  player.tab.click("Call")
  expect player.reads(".forecast b") == ["0 near", "0 middling", "5 far"]
}

test "a double click blows one curtain" {
  player = Player(:level(3), seed: 7)
  player.tab.click("Curtain ×3")
  player.hover(Cell(1, 2))
  player.tab.double_click(css("canvas"))
  expect player.tool() == "Curtain ×2" and player.news().starts_with("A curtain rises")
}

test "a double click on Call stops short of a call that's risky" {
  player = Player(:level(3), seed: 1)
  player.tab.double_click("Call")
  expect player.turns_taken() == 1
}

test "a finger previews with one tap, and moves with a second on the same cell" {
  player = Player(:level(1), seed: 0)
  player.tap(Cell(1, 2))
  player.tap(Cell(2, 2))
  expect player.turns_taken() == 0
  expect player.reads(".forecast b") == ["11 near", "0 middling", "0 far"]
  expect player.news() == "This is only a preview. Tap the same cell again to do it."
  player.touch(Cell(2, 2))
  player.tab.cancel_touch()
  expect player.turns_taken() == 0
  player.tap(Cell(2, 2))
  expect player.turns_taken() == 1
}

test "after a change of tool, a finger's first tap is still only a preview" {
  set_time_limit(120s)
  player = Player(:level(1), seed: 0)
  player.pick(Cell(2, 2))
  player.tap(Cell(3, 0))
  if each("button", "key") == "key" { player.tab.press("l") } else { player.tab.tap("Lunge") }
  player.tap(Cell(3, 0))
  expect player.news() == "This is only a preview. Tap the same cell again to do it."
}

// Whether the page shows this position, and previews just this move.
fn expect_position_shown(player: Player, position: Position, previewed: Move?) {
  expect player.turns_taken() == position.turn
  expect player.tab.is_visible("Curtain ×{position.curtains_left}")
  expect player.news().starts_with("This is only a preview.") == (previewed is not none)
  call = position.call_after(previewed)
  expect player.reads(".forecast b")
    == Echo.all.map(echo => "{position.cloud.count_echoing(call, echo)} {echo.name}")
}

test "whatever came before, a finger moves just by a second tap on a move that's called a preview" {
  set_time_limit(300s)
  var rng = random.new(each(1, 2, 3))
  player = Player(:level(3), seed: 7, window: small_window)

  // A second copy of the hunt tells what each tap should do.
  var hunt = Deal { ground: :level(3), seed: 7 }.begin(), previewed: Move? = none, cell = Cell(1, 2)
  for _ in 0..30 {
    if rng.below(3) == 0 {
      player.tab.tap(css(".tools button:nth-child({1 + rng.below(3)})"))
      previewed = none
    } else {
      if rng.below(3) == 0 { cell = Cell(rng.below(4), 2) }
      move: Move = match player.tool() {
        "Swim" => :swim(cell)
        "Lunge" => :lunge(cell)
        else => :blow(cell)
      }

      player.tap(cell)
      if previewed == move {
        hunt.play(move)
        previewed = none
      } else {
        previewed = if hunt.position.refusal(move) is none { move } else { none }
      }
    }

    if hunt.outcome is not none { break }
    expect_position_shown(player, hunt.position, previewed)
  }

  expect player.tab.is_visible("Hunt again") == (hunt.outcome is not none)
}

test "starting over puts the tool away, and restores the curtains" {
  player = Player(:level(3), seed: 7)
  player.tab.click("Curtain ×3")
  player.pick(Cell(3, 2))
  player.tab.click("Start over")
  expect player.tool() == "Swim" and player.tab.is_visible("Curtain ×3")
  expect not shows_curtain(player)
}

test "a hint picks the tool and marks the cell" {
  player = Player(:level(1), seed: 1)
  player.tab.click("Hint")
  expect player.news() == "The old whale would call from here."
  player.corner_in_the_north()
  player.tab.click("Swim")
  player.tab.click("Hint")
  expect player.news() == "The old whale would lunge at the marked cell."
  expect player.tool() == "Lunge"
  settle()
  expect player.color_between(Cell(3, 0), Cell(4, 0)).r > 240
}

test "a hint that's a guess says so" {
  set_time_limit(120s)
  player = Player(:level(1), seed: 0)
  for swim in 1..=13 { player.pick(Cell(swim % 2, 2)) }
  player.tab.click("Hint")
  expect player.news()
    == "The old whale would lunge at the marked cell. It's a guess, at one cell of 11."
}

// Begins the Skerries with these moves, and then does all that's advised. It returns what each hint
// said, and last the verdict.
fn hints_after(opening: [Move], seed: Int = 19) -> List<Text> {
  player = Player(:level(7), seed: seed, window: small_window)
  player.play(opening)
  var twin = Deal { ground: :level(7), seed }.begin()
  for move in opening { twin.play(move) }
  player.follow_hints(twin) + player.reads("hgroup p")
}

test "calling first and then following the hints ends in a sure catch" {
  set_time_limit(120s)
  said = hints_after([:call])
  expect not said.any(sentence => sentence.contains("guess"))
  expect said[said.size - 1].starts_with("You knew just where they were")
}

test "the swims and the curtain that lead to a guess say so too" {
  set_time_limit(120s)
  expect hints_after([:call, :blow(Cell(-2, 4)), :blow(Cell(-1, 4))]) == [
    "The old whale would swim to the marked cell. It's a guess, at one cell of 14.",
    "The old whale would swim to the marked cell. It's a guess, at one cell of 14.",
    "The old whale would blow a curtain at the marked cell. It's a guess, at one cell of 14.",
    "The old whale would lunge at the marked cell. It's a guess, at one cell of 14.",
    "You gambled on one cell of 14, and they were in another.",
  ]
}

test "late hints lead to a gamble, and each says so" {
  set_time_limit(120s)
  said = hints_after(List.filled(13, Move.call), seed: each(6, 15))
  expect said[..said.size - 1].all(hint => hint.ends_with(" It's a guess, at one cell of 2."))
  expect said[said.size - 2].starts_with("The old whale would lunge")
  expect said[said.size - 1].starts_with("You gambled on one cell of 2")
}

test "the lunge is put in hand once it's certain" {
  player = Player(:level(1), seed: 1)
  player.corner_in_the_north()
  expect player.news() == "The echo was near. You know just where they are."
  expect player.tool() == "Lunge"
}

// Near is mostly red, middling is mostly green, and far is mostly blue.
fn tint_of(player: Player, cell: Cell) -> Echo {
  color = player.color_at(center_of(cell) - Point { y: 35.0 })
  if color.r > color.b - 10 { :near } else if color.g > color.b - 20 { :middling } else { :far }
}

test "each cell has the color of the echo that it would give after the previewed swim" {
  player = Player(:level(1), seed: 0)
  row = [Cell(2, 2), Cell(3, 2), Cell(4, 2)]
  settle()
  expect row.map(cell => tint_of(player, cell)) == [:near, :middling, :middling]
  player.hover(Cell(-1, 2))
  settle()
  expect row.map(cell => tint_of(player, cell)) == [:middling, :middling, :far]
}
