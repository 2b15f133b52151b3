// The cells that the old whale could swim to, and the call that she'd make from each.
import ../call { Call }
import ../cell { Cell }
import ../position { Move, Position }
import ../sea { swim_reach }

// A cell to call or lunge from, and how to get there.
internal data Station { cell: Cell, swims: Int, first_swim: Move? }

// Whether a move is allowed, and if it's a swim, leaves breath for another.
internal spec fn is_playable(position: Position, move: Move) -> Bool {
  position.refusal(move) is none and (move is not :swim(_) or position.breath - position.turn >= 2)
}

// Whether the whale is at a station already, or is allowed to make its first swim.
internal spec fn is_open(position: Position, station: Station) -> Bool {
  match station.first_swim {
    some(move) => move is :swim(_) and is_playable(position, move)
    none => station.cell == position.whale and station.swims == 0
  }
}

// The stations that leave breath for a lunge, nearest first.
internal fn stations_from(position: Position) -> List<Station> {
  claim every station in result { is_open(position, station) }
  claim terminates
  claim result.first() == Station { cell: position.whale, swims: 0, first_swim: none }

  var stations: List<Station> = [Station { cell: position.whale, swims: 0, first_swim: none }]
  var seen = Set.of([position.whale]), next = 0
  while next < stations.size and stations[next].swims + 1 < position.turns_left() {
    decreases position.cloud.sea.water.count(it => not seen.has(it)) + stations.size - next
    invariant seen.has(position.whale) and every it in stations { is_open(position, it) }

    from = stations[next]
    next += 1
    prove is_open(position, from)
    spec most = stations.size + position.cloud.sea.water.count(it => not seen.has(it))
    for cell in from.cell.within(swim_reach) {
      invariant stations.size + position.cloud.sea.water.count(it => not seen.has(it)) <= most
      invariant seen.has(position.whale) and every it in stations { is_open(position, it) }

      if seen.has(cell) or not position.cloud.sea.is_in_reach(from.cell, cell) { continue }
      seen.add(cell)
      first_swim = from.first_swim else Move.swim(cell)
      stations.push(Station { cell, swims: from.swims + 1, first_swim })
    }
  }

  stations
}

// The same call on a later turn, by when some of its curtains may have burst.
internal fn on_turn(call: Call, turn: Int) -> Call {
  Call { ..call, curtains: call.curtains.filter(curtain => curtain.turns_left(turn) > 0) }
}

internal fn call_from(position: Position, station: Station) -> Call {
  claim result.whale == station.cell
  claim if station.swims == 0
      and every it in position.curtains { it.turns_left(position.turn) > 0 } {
    identical(result.curtains, position.curtains)
  }

  on_turn(Call { whale: station.cell, curtains: position.curtains }, position.turn + station.swims)
}
