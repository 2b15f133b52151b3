// Curtains of bubbles, which stand on the borders between cells.
import ./cell { Cell }

// How many turns a curtain stands for, counting the one in which it's blown.
pub const curtain_turns = 3

// How many steps from the whale a curtain can be blown.
pub const curtain_range = 4

// How many cells a curtain spreads to each side of its middle.
pub const curtain_spread = 2

// A curtain is an arc round `center`, where the whale was. It runs along the far side of `middle`,
// and of the cells to each side. Blown right beside the whale, it closes into a ring.
pub data Curtain { center: Cell, middle: Cell, blown_on: Int }

pub fn Curtain.turns_left(self, turn: Int) -> Int {
  // It counts down from three, by one each turn.
  claim result == 3 - (turn - @blown_on)

  @blown_on + curtain_turns - turn
}

// Whether the curtain stands between two neighboring cells.
pub fn Curtain.separates(self, a: Cell, b: Cell) -> Bool {
  // It stands along the outside of a ring round its center, for two cells each side of its middle.
  spec ring = @center.steps_to(@middle)
  spec inner = if @center.steps_to(a) < @center.steps_to(b) { a } else { b }
  spec outer = if inner == a { b } else { a }
  claim if a.steps_to(b) == 1 {
    result
      == (@center.steps_to(inner) == ring
        and @center.steps_to(outer) > ring
        and @middle.steps_to(inner) <= 2)
  }

  @holds_in(a, b) or @holds_in(b, a)
}

fn Curtain.holds_in(self, inner: Cell, outer: Cell) -> Bool {
  radius = @center.steps_to(@middle)
  @middle.steps_to(inner) <= curtain_spread
    and @center.steps_to(inner) == radius
    and @center.steps_to(outer) == radius + 1
}

// Each border that the curtain stands on, as the cell inside it and the cell outside.
pub fn Curtain.borders(self) -> List<(Cell, Cell)> {
  // The borders that are drawn are just those that stop a school.
  claim every a: Cell, b: Cell {
    (result.has((a, b)) or result.has((b, a))) == (a.steps_to(b) == 1 and @separates(a, b))
  }

  @middle.within(curtain_spread).flat_map(inner => @borders_of(inner))
}

fn Curtain.borders_of(self, inner: Cell) -> List<(Cell, Cell)> {
  claim every a: Cell, b: Cell {
    result.has((a, b)) == (a == inner and a.steps_to(b) == 1 and @holds_in(a, b))
  }

  inner.neighbors().filter(outer => @holds_in(inner, outer)).map(outer => (inner, outer))
}
