// The old whale gives hints, and sets each level's par. She sees only what the player sees. She
// plays well, but she looks only a little way ahead, so she can be beaten.
import ../call { Answer, Echo }
import ../cloud { Sounding }
import ../position { Move, Position }
import ./plans { can_lunge, move_toward_call, move_toward_lunge, is_call_safe }
import ./stations { is_playable, stations_from }

// With this many turns left or fewer, she won't give up her last lunge for the sake of a call.
const last_turns = 5

// A guess is a lunge at a cloud of several cells, or a swim or a curtain toward such a lunge.
pub data Advice { move: Move, is_guess: Bool = false }

// Her next move, or none if she sees no way to catch the school.
pub fn advise(position: Position) -> Advice? {
  decreases (moves_left(position), 1)
  claim terminates
  claim if result is some(advice) { position.refusal(advice.move) is none }

  // A lunge that she doesn't call a guess is at the only cell where the school can be.
  claim if result is some(Advice { move: :lunge(prey), is_guess: false }) {
    every cell in position.cloud.cells { cell == prey }
  }

  claim if result is some(Advice { move, is_guess: true }) {
    move != :call and position.cloud.cells.size > 1
  }

  // She never has the whale spend its last breath on a swim or a call.
  claim if result is some(Advice { move: :swim(_) | :call, .. }) { position.turns_left() >= 2 }

  // She never advises a call that could lose the school.
  claim if result is some(Advice { move: :call, .. }) { is_call_safe(position) }

  // She never passes up a sure catch, and never gives up while a lunge is allowed.
  claim every prey in position.cloud.cells {
    if can_lunge(position, prey) {
      result is some(advice)
        and (position.cloud.cells.size > 1 or advice == Advice { move: :lunge(prey) })
    }
  }

  stations = stations_from(position)
  toward_lunge = move_toward_lunge(position, stations)
  if position.cloud.is_sure() and toward_lunge is some(move) { return Advice { move } }
  if move_toward_call(position, stations) is some(move) {
    is_last_chance = toward_lunge is not none and position.turns_left() <= last_turns
    if not is_last_chance or leaves_a_lunge(position, move) { return Advice { move } }
  }

  // If no safe call would help, or calling would leave her no lunge, she has to gamble.
  move = try toward_lunge
  Advice { move, is_guess: ends_in_guess(position, move) }
}

// Each move that she thinks ahead to uses up one of these.
spec fn moves_left(position: Position) -> Int {
  max(position.breath - position.turn, 0) + max(position.curtains_left, 0)
}

// Whether she'd go through with the gamble that this move begins. She may not, since the curtain
// that she blows for a lunge can also make a call safe somewhere else.
fn ends_in_guess(position: Position, move: Move) -> Bool {
  proved require is_playable(position, move) and move != :call
  decreases (moves_left(position), 0)

  if move is :lunge(_) { return true }
  advise(positions_after(position, move)[0]) is some(next) and next.is_guess
}

// Whether this move leads on to a call after which, for some echo, a lunge is in reach. She plans
// afresh after each move, so this does too, and it goes on past a call that leaves no lunge, since
// a later one may corner the school.
fn leaves_a_lunge(position: Position, move: Move) -> Bool {
  proved require if move is :blow(_) {
    position.curtains_left > 0
  } else {
    position.turn < position.breath
  }

  decreases moves_left(position)

  var untried = positions_after(position, move)
  while untried.pop() is some(next) {
    stations = stations_from(next)
    if move == :call and move_toward_lunge(next, stations) is not none { return true }
    later = move_toward_call(next, stations) else continue
    if leaves_a_lunge(next, later) { return true }
  }

  false
}

// How the hunt could go on after a move that she'd advise. A call has a position for each echo that
// could come back, and is taken to be safe.
fn positions_after(take position: Position, move: Move) -> List<Position> {
  claim every next in result {
    next.breath == old position.breath
      and next.turn == old position.turn + (if move is :blow(_) { 0 } else { 1 })
      and next.curtains_left == old position.curtains_left - (if move is :blow(_) { 1 } else { 0 })
  }

  match move {
    :lunge(_) => return []
    :blow(cell) => position.blow(cell)
    :swim(cell) => {
      position.whale = cell
      position.end_turn()
    }
    :call => return Echo.all.filter_map(echo => {
      var next = copy position
      answer = Answer { echo, has_dived: false }
      next.cloud.learn(:call(Sounding { call: position.next_call(), answer }))
      next.end_turn()
      if next.cloud.cells.is_empty() { none } else { next }
    })
  }

  [position]
}
