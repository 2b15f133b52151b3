// The numbers that a curtain wears, which is how the player is told how long it will last.
import ../rules/cell { Cell }
import ../rules/curtain { Curtain }
import ../rules/sea { Sea }

// It's painted on the border between these cells.
pub data Countdown { inner: Cell, outer: Cell, turns: Int }

// The cell inside a curtain, and its neighbor outside.
type Border = (Cell, Cell)

// They go on borders that none of the `later` curtains covers. So no countdown hides another, and
// each tells when its own piece of the curtain will open.
pub fn countdowns_of(sea: Sea, curtain: Curtain, later: [Curtain], turn: Int) -> List<Countdown> {
  claim every it in result {
    it.turns == curtain.blown_on + 3 - turn
      and it.inner.steps_to(it.outer) == 1
      and curtain.separates(it.inner, it.outer)
      and (sea.water.has(it.inner) or sea.water.has(it.outer))
      and every other in later { not other.separates(it.inner, it.outer) }
  }

  // If its bursting would let a school through anywhere, it has one, and none is against rock.
  claim every from in sea.water {
    every to: Cell {
      if from.steps_to(to) == 1
          and (sea.water.has(to) or sea.deep.has(to))
          and curtain.separates(from, to)
          and every other in later { not other.separates(from, to) } {
        not result.is_empty()
          and every it in result { not sea.is_rock(it.inner) and not sea.is_rock(it.outer) }
      }
    }
  }

  // A curtain goes without one only if its bursting would let no school through.
  claim every from in sea.water {
    every to: Cell {
      if result.is_empty() and from.steps_to(to) == 1 and curtain.separates(from, to) {
        any other in later { other.separates(from, to) }
      }
    }
  }

  own = curtain.borders().filter(((a, b)) => {
    (sea.water.has(a) or sea.water.has(b)) and not later.any(other => other.separates(a, b))
  })

  turns = curtain.turns_left(turn)
  places_among(sea, own).map(((inner, outer)) => Countdown { inner, outer, turns })
}

// Each piece's northernmost crossable border, or if there's no such border, the northernmost one.
fn places_among(sea: Sea, borders: [Border]) -> List<Border> {
  claim result.is_empty() == borders.is_empty()
  claim every place in result { borders.has(place) }

  // Wherever a school could cross, that piece has a place, and no piece has two.
  claim every border in borders {
    if is_crossable(sea, border) {
      (any place in result { piece_at(place, borders).has(border) })
        and every place in result { is_crossable(sea, place) }
    }
  }

  claim every second in 0..result.size {
    every first in 0..second { not piece_at(result[first], borders).has(result[second]) }
  }

  from_north = borders.sorted_by(((a, b)) => Int(a.row) + b.row)
  crossable = from_north.filter(border => is_crossable(sea, border))
  if crossable.is_empty() { return from_north[..min(from_north.size, 1)] }

  var places = List<Border>(), numbered = List<Border>()
  for done, border in crossable {
    invariant every it in crossable[..done] { numbered.has(it) }
    invariant every it in places { crossable.has(it) }
    invariant every it: Border {
      numbered.has(it) == any place in places { piece_at(place, borders).has(it) }
    }

    if numbered.has(border) { continue }
    places.push(border)
    numbered.append(piece_at(border, borders))
  }

  places
}

fn is_crossable(sea: Sea, border: Border) -> Bool {
  not sea.is_rock(border.0) and not sea.is_rock(border.1)
}

// The unbroken run of these borders that `start` is in.
fn piece_at(start: Border, borders: [Border]) -> List<Border> {
  // It has no gap, and leaves out nothing that joins it.
  claim result.first() == start
  claim every i in 1..result.size {
    borders.has(result[i]) and any earlier in 0..i { share_a_corner(result[earlier], result[i]) }
  }

  claim every border in borders {
    result.has(border) or every it in result { not share_a_corner(it, border) }
  }

  var piece: List<Border> = [start]
  loop {
    next = borders.first_where(border => {
      not piece.has(border) and piece.any(it => share_a_corner(it, border))
    })

    piece.push(next else return piece)
  }
}

// Three cells meet at a corner, so two borders of a curtain that end there have one in common.
fn share_a_corner(a: Border, b: Border) -> Bool {
  (a.0 == b.0 and a.1.steps_to(b.1) == 1) or (a.1 == b.1 and a.0.steps_to(b.0) == 1)
}
