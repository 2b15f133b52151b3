import random
import ./rules/cell { Cell }
import ./rules/random_play { random_move }

fn in_drop_off(moves: [Move]) -> Bookmark {
  Bookmark { deal: Deal { ground: :level(3), seed: 0 }, moves, begun_on: 0, has_had_hint: false }
}

test "after each move but the last, a hunt comes back from its text just as it was" (
  id: Text,
  deal: Deal,
  begun_on: Day,
  has_had_hint: Bool,
  seed: Int,
) {
  var outing = Outing { id, deal, begun_on, has_had_hint, hunt: deal.begin() }
  var rng = random.new(seed), moves = List<Move>()
  expect Bookmark.of(outing) is none
  loop {
    move = random_move(edit rng, outing.hunt.position.whale)
    outing.hunt.play(move) catch _ { continue }
    moves.push(move)
    if outing.hunt.outcome is not none { break }

    read_back = json.decode<Bookmark>(json.encode(Bookmark.of(outing) else panic("no bookmark")))
    expect read_back == Bookmark { id, deal, moves, begun_on, has_had_hint }
    expect read_back.resume() == outing
  }

  expect Bookmark.of(outing) is none
}

test "a bookmark is no good with no move, with a refused one, or past the hunt's end" {
  expect in_drop_off([:call, :call]).resume()?.hunt.position.turn == 2
  expect in_drop_off([]).resume() is none
  expect in_drop_off([:call, :swim(Cell(5, 2)), :call]).resume() is none
  expect in_drop_off(List.filled(each(3, 4), Move.call)).resume() is none
}

test "a move to the very edge of the grid is refused, and doesn't overflow" {
  cell = Cell(each(-32_768, 32_767), each(-32_768, 32_767))
  expect in_drop_off([each(Move.swim(cell), :blow(cell), :lunge(cell))]).resume() is none
}

test "no bookmark panics, or gives a hunt with only some of its moves" (bookmark: Bookmark) {
  if bookmark.resume() is some(outing) { expect outing.hunt.moves() == bookmark.moves }
}
