// Following the old whale's hints, for the tests of where they lead.
import ../hunt { Hunt }
import ../position { Move, Position }
import ./old_whale { Advice, advise }

// Plays some hunts for as long as there's advice, or until it has been `last_move`. It asks once
// for all that look alike, and returns what was advised. It fails if a move is refused.
pub fn follow_adviser(
  edit hunts: [Hunt],
  adviser: fn(Position) -> Advice?,
  last_move: Move? = none,
) -> List<Advice> {
  var taken = List<Advice>()
  for i in 0..hunts.size {
    while hunts[i].outcome is none and adviser(hunts[i].position) is some(advice) {
      position = copy hunts[i].position
      for edit hunt in hunts {
        if hunt.outcome is none and hunt.position == position { hunt.play(advice.move) }
      }

      taken.push(advice)
      if advice.move == last_move { return taken }
    }
  }

  taken
}

pub fn follow_hints_in_all(edit hunts: [Hunt]) -> List<Advice> {
  follow_adviser(edit hunts, it => advise(it))
}

pub fn follow_hints(edit hunt: Hunt, last_move: Move? = none) -> List<Advice> {
  var alone: List<Hunt> = [hunt]
  taken = follow_adviser(edit alone, it => advise(it), last_move: last_move)
  hunt = copy alone[0]
  taken
}

pub fn is_sure_catch(hunt: Hunt) -> Bool {
  hunt.outcome == :caught and hunt.cloud_before_last_move().is_sure()
}
