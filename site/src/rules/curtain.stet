// Curtains of bubbles, which stand on the borders between cells.
import ./cell { Cell }

// How many turns a curtain stands for, counting the one in which it's blown.
pub const curtain_turns = 3

// How many steps from the whale a curtain can be blown.
pub const curtain_range = 4

// How many cells a curtain spreads to each side of its middle.
pub const curtain_spread = 2

// A curtain is an arc round `center`, where the whale was. It runs along the far side of `middle`,
// and of the cells to each side. Blown right beside the whale, it closes into a ring.
pub data Curtain { center: Cell, middle: Cell, blown_on: Int }

pub fn Curtain.turns_left(self, turn: Int) -> Int { @blown_on + curtain_turns - turn }

// Whether the curtain stands between two neighboring cells.
pub fn Curtain.separates(self, a: Cell, b: Cell) -> Bool { @holds_in(a, b) or @holds_in(b, a) }

fn Curtain.holds_in(self, inner: Cell, outer: Cell) -> Bool {
  radius = @center.steps_to(@middle)
  @middle.steps_to(inner) <= curtain_spread
    and @center.steps_to(inner) == radius
    and @center.steps_to(outer) == radius + 1
}

// Each border that the curtain stands on, as the cell inside it and the cell outside.
pub fn Curtain.borders(self) -> List<(Cell, Cell)> {
  var borders = List<(Cell, Cell)>()
  for inner in @middle.within(curtain_spread) {
    for outer in inner.neighbors() {
      if @holds_in(inner, outer) { borders.push((inner, outer)) }
    }
  }

  borders
}
