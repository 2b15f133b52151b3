const channel = Sea.from_map("W . o o o . . ~")

fn at(column: Int) -> Cell { Cell(column, 0) }

// A hunt down the channel, with six turns of breath and two curtains.
fn after(school: Int, moves: [Move]) -> Hunt {
  var hunt = Hunt(channel, at(school), 6, 2)
  for move in moves { hunt.play(move) }
  hunt
}

test "a curtain holds the school for three calls, and not for a fourth" {
  hunt = after(3, [:blow(at(3)), :call, :call, :call])
  expect hunt.school == at(3) and hunt.position.curtains.is_empty()
  expect after(3, [:blow(at(3)), :call, :call, :call, :call]).school == at(4)
}

test "a swim wears a curtain down too, but another curtain doesn't" {
  position = after(3, [:blow(at(3)), :swim(at(1)), :blow(at(5))]).position
  expect position.curtains.map(curtain => curtain.turns_left(position.turn)) == [2, 3]
  expect position.turns_left() == 5
}

test "a hunt can end in four ways" {
  expect after(2, [:blow(at(2)), :lunge(at(2))]).outcome == :caught
  expect after(3, [:blow(at(2)), :lunge(at(2))]).outcome == :missed
  expect after(4, [:call, :call, :call]).outcome == :dived
  expect after(2, List.filled_by(6, i => Move.swim(at(i + 1)))).outcome == :out_of_breath
}

test "a lunge on the last breath counts" {
  swims = List.filled_by(5, i => Move.swim(at(i + 1)))
  expect after(4, swims + [:blow(at(4)), :lunge(at(4))]).outcome == :caught
}

test "moves that make no sense are refused" {
  expect after(2, [:swim(at(0))]) fails Refusal.already_there
  expect after(2, [:swim(at(3))]) fails Refusal.out_of_reach
  expect after(2, [:swim(at(-1))]) fails Refusal.rock
  expect after(2, [:swim(at(7))]) fails Refusal.too_deep
  expect after(2, [:blow(at(5))]) fails Refusal.out_of_range
  expect after(2, [:blow(at(4)), :blow(at(4))]) fails Refusal.already_blown
  expect after(2, [:blow(at(4)), :blow(at(3)), :blow(at(2))]) fails Refusal.no_curtains_left
  expect after(2, [:lunge(at(1))]) fails Refusal.outside_cloud
  expect after(2, [:lunge(at(2))]) fails Refusal.not_cornered
  expect after(3, [:blow(at(3)), :lunge(at(3))]) fails Refusal.out_of_reach
  expect after(4, [:call, :call, :call, :call]) fails Refusal.hunt_is_over
}

test "the trail is told only once the hunt is over" {
  expect after(4, [:call, :swim(at(1)), :call]).story() is none
  hunt = after(4, [:call, :swim(at(1)), :call, :call])
  story = hunt.story() else panic("the school has dived")
  expect story.map(step => step.school) == [at(4), at(5), at(5), at(6), at(7)]
}
