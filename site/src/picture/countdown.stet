// The number that a curtain wears, which is how the player is told how long it will last.
import ../rules/cell { Cell }
import ../rules/curtain { Curtain }
import ../rules/sea { Sea }

// It's painted on the border between these cells.
pub data Countdown { inner: Cell, outer: Cell, turns: Int }

// It goes on the northernmost border that none of the `later` curtains covers, and against rock
// only if there's nowhere else. So no countdown hides another, and each tells when its own border
// will open.
pub fn countdown_of(sea: Sea, curtain: Curtain, later: [Curtain], turn: Int) -> Countdown? {
  claim if result is some(Countdown { inner, outer, turns }) {
    turns == curtain.blown_on + 3 - turn
      and inner.steps_to(outer) == 1
      and curtain.separates(inner, outer)
      and (sea.water.has(inner) or sea.water.has(outer))
      and every other in later { not other.separates(inner, outer) }
  }

  // If its bursting would let a school through anywhere, that's where it is, and not against rock.
  claim every from in sea.water {
    every to: Cell {
      if from.steps_to(to) == 1
          and (sea.water.has(to) or sea.deep.has(to))
          and curtain.separates(from, to)
          and every other in later { not other.separates(from, to) } {
        result is some(Countdown { inner, outer, .. })
          and every side in [inner, outer] { sea.water.has(side) or sea.deep.has(side) }
      }
    }
  }

  // A curtain goes without one only if its bursting would let no school through.
  claim every from in sea.water {
    every to: Cell {
      if result is none and from.steps_to(to) == 1 and curtain.separates(from, to) {
        any other in later { other.separates(from, to) }
      }
    }
  }

  own = curtain.borders().filter(((a, b)) => {
    (sea.water.has(a) or sea.water.has(b)) and not later.any(other => other.separates(a, b))
  })

  (inner, outer) =
    try own.min_by(((a, b)) => (sea.is_rock(a) or sea.is_rock(b), Int(a.row) + b.row))
  Countdown { inner, outer, turns: curtain.turns_left(turn) }
}
