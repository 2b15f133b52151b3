// The old whale's two kinds of plan. Each swims to a station and may blow curtains there, and then
// one lunges and the other calls. She plans afresh after every move, so only the first is given.
import ../cell { Cell }
import ../position { Move, Position }
import ./nets { fences, herding_nets, netted }
import ./outlook { Outlook }
import ./stations { Station, call_from, is_open, is_playable }

// How many calls in a row she thinks through.
const foresight = 2

// This is in turns.
const worth_of_a_curtain = 0.4

// Whether a lunge is allowed. Every Hunt meets the first condition, which is that its position
// holds no curtain that has burst.
internal spec fn can_lunge(position: Position, prey: Cell) -> Bool {
  (every curtain in position.curtains { curtain.turns_left(position.turn) > 0 })
    and position.refusal(:lunge(prey)) is none
}

// Begins the quickest lunge at any cell of the cloud.
internal fn move_toward_lunge(position: Position, stations: [Station]) -> Move? {
  proved require every station in stations { is_open(position, station) }
  proved require stations.first() == Station { cell: position.whale, swims: 0, first_swim: none }
  claim if result is some(move) {
    is_playable(position, move) and move != :call and not position.cloud.cells.is_empty()
  }

  claim every cell in position.cloud.cells {
    if can_lunge(position, cell) {
      result is some(move) and (position.cloud.cells.size > 1 or move == :lunge(cell))
    }
  }

  sea = position.cloud.sea
  for tried, station in stations {
    invariant tried == 0 or every cell in position.cloud.cells { not can_lunge(position, cell) }

    for prey in position.cloud.cells {
      invariant every cell in position.cloud.cells {
        (tried == 0 and _rest.has(cell)) or not can_lunge(position, cell)
      }

      if not sea.is_in_reach(station.cell, prey) { continue }
      if call_from(position, station).corners(sea, prey) {
        prove if station.first_swim is none { position.refusal(:lunge(prey)) is none }
        return station.first_swim else Move.lunge(prey)
      }

      // A curtain that she had just blown there would have cornered it.
      prove if station.first_swim is none {
        not position.curtains.has(position.curtain_behind(prey))
      }

      if position.curtains_left > 0 { return station.first_swim else Move.blow(prey) }
    }
  }

  none
}

// Whether no school in the cloud would flee into the deep. It speaks only of a position that holds
// no curtain that has burst, as every Hunt's does.
internal spec fn is_call_safe(position: Position) -> Bool {
  sea = position.cloud.sea
  if every curtain in position.curtains { curtain.turns_left(position.turn) > 0 } {
    every cell in position.cloud.cells { not sea.deep.has(position.next_call().startle(sea, cell)) }
  } else {
    true
  }
}

// How she uses curtains before a call. To herd, she blows at most one, wherever it helps most. To
// fence, she blows up to so many, each to keep some cell from the deep.
type Tactic = herd | fence(curtains: Int)

// Begins a plan for a safe call that changes the cloud. Curtains are few, so she builds a fence
// only if she has to, and makes it as short as she can.
internal fn move_toward_call(position: Position, stations: [Station]) -> Move? {
  proved require every station in stations { is_open(position, station) }
  claim if result is some(move) { is_playable(position, move) and move is not :lunge(_) }
  claim if result == :call { is_call_safe(position) and position.turns_left() >= 2 }

  if move_toward_call_using(position, stations, :herd) is some(move) { return move }
  for curtains in 1..=position.curtains_left {
    if move_toward_call_using(position, stations, :fence(curtains)) is some(move) { return move }
  }

  none
}

// Begins the most promising such plan that uses this one tactic.
fn move_toward_call_using(position: Position, stations: [Station], tactic: Tactic) -> Move? {
  proved require every station in stations { is_open(position, station) }
  claim if result is some(move) { is_playable(position, move) and move is not :lunge(_) }
  claim if result == :call { is_call_safe(position) and position.turns_left() >= 2 }

  var best: Move? = none, fewest_turns = F64.infinity()
  for station in stations {
    has_breath_to_call_and_lunge = station.swims + 2 <= position.turns_left()
    if not has_breath_to_call_and_lunge or F64(station.swims + 1) >= fewest_turns { break }
    for (move, turns) in choices_at(position, station, tactic) {
      if F64(station.swims) + turns < fewest_turns {
        best = station.first_swim else move
        fewest_turns = F64(station.swims) + turns
      }
    }
  }

  best
}

// What she could do on reaching a station, each with the turns that she'd then expect to need.
fn choices_at(position: Position, station: Station, tactic: Tactic) -> List<(Move, F64)> {
  claim if station.cell == position.whale and station.swims == 0 {
    every choice in result {
      is_playable(position, choice.0) and choice.0 is not :lunge(_)
    }
  }

  spec is_unsafe =
    station.cell == position.whale and station.swims == 0 and not is_call_safe(position)
  claim every choice in result {
    if is_unsafe and choice.0 == :call { choice.1 == F64.infinity() }
  }

  (sea, cells) = (position.cloud.sea, position.cloud.cells)
  turn = position.turn + station.swims
  call = call_from(position, station)
  nets = match tactic {
    :herd => herding_nets(position.cloud, call, turn)
    :fence(curtains) => fences(position.cloud, call, turn, curtains)
  }

  var outlook = Outlook { steps: sea.swimming_steps(station.cell), curtains_left: 0 }
  var choices = List<(Move, F64)>()
  for net in nets {
    invariant every it in choices {
      if is_unsafe and it.0 == :call { it.1 == F64.infinity() }
    }

    if net.size > position.curtains_left { continue }
    outlook.curtains_left = position.curtains_left - net.size
    planned = netted(call, net)
    prove if is_unsafe and net.is_empty() { identical(planned, position.next_call()) }
    turns = outlook.after_calling(sea, planned, turn, cells, foresight)
    prove if is_unsafe and net.is_empty() { turns == F64.infinity() }
    move = if net.first() is some(curtain) { Move.blow(curtain.middle) } else { Move.call }
    choices.push((move, worth_of_a_curtain * F64(net.size) + turns))
  }

  choices
}
