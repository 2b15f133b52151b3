import ./hunt { Hunt }

// Her moves, when the school begins in the map's first haunt.
fn her_moves(map: Str, breath: Int, curtains: Int) -> List<Move> {
  sea = Sea.from_map(map)
  var hunt = Hunt(sea, sea.haunts.key_at(0), breath, curtains), moves = List<Move>()
  while hunt.outcome is none and advise(hunt.position) is some(move) {
    hunt.play(move)
    moves.push(move)
  }

  moves
}

test "she closes in on a school that she's sure of" {
  expect her_moves("W . . . o", 9, 1) == [:swim(Cell(2, 0)), :lunge(Cell(4, 0))]
}

test "she blows a curtain if the school has a way out" {
  expect her_moves("W . o .", 9, 1) == [:blow(Cell(2, 0)), :lunge(Cell(2, 0))]
}

test "with no curtain, she drives it against the rock" {
  expect her_moves(". W o .", 2, 0) == [:call, :lunge(Cell(3, 0))]
}

test "she fences off the deep before she calls" {
  expect her_moves("W . o o o ~", 9, 2)[..2] is [:blow(_), :call]
}

test "on her last breath she gambles, if she can reach anything" {
  expect her_moves("W o o", 1, 0) == [:lunge(Cell(2, 0))]
  expect her_moves("W . . o o", 1, 0).is_empty()
}
