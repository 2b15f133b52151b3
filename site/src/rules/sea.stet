// The waters of one hunt, which never change while it's played.
import ./cell { Cell }

// How many steps through water a swim or a lunge can take. It has to agree with `is_in_reach`.
pub const swim_reach = 2

// Any cell that's neither `water` nor `deep` is rock.
pub data Sea {
  water: Set<Cell>,
  // A school that flees into one of these dives, and the whale can't follow it.
  deep: Set<Cell>,
  // The school begins in one of these.
  haunts: Set<Cell>,
  whale_start: Cell,
}

// Reads a map in which `.` is water, `o` is water where the school may begin, `W` is the whale and
// `~` is the deep. Anything else is rock. Cells have a space between them, and each row is shifted
// one character from the last, just as the hexagons are.
pub fn Sea.from_map(map: Str) -> Sea {
  var sea = Sea { water: Set(), deep: Set(), haunts: Set(), whale_start: Cell(0, 0) }
  for row, line in map.lines() {
    for position, symbol in line.bytes {
      cell = Cell((position - row).floor_div(2), row)
      if symbol is '.' | 'o' | 'W' { sea.water.add(cell) }
      if symbol == '~' { sea.deep.add(cell) }
      if symbol == 'o' { sea.haunts.add(cell) }
      if symbol == 'W' { sea.whale_start = cell }
    }
  }

  sea
}

pub fn Sea.is_rock(self, cell: Cell) -> Bool { not @water.has(cell) and not @deep.has(cell) }

// Every cell that isn't rock.
pub fn Sea.cells(self) -> List<Cell> { @water.keys() + @deep.keys() }

// How many steps the whale needs to reach each cell that it can, going round rocks and the deep.
// The nearest cells come first.
pub fn Sea.swimming_steps(self, from: Cell) -> Map<Cell, Int> {
  claim terminates

  var reached = Map<Cell, Int>(), waiting = Deque<(Cell, Int)>()
  waiting.push_back((from, 0))
  while waiting.pop_front() is some((cell, steps)) {
    decreases (@water.count(it => not reached.has(it)), waiting.size)

    if reached.has(cell) or not @water.has(cell) { continue }
    reached[cell] = steps
    for neighbor in cell.neighbors() { waiting.push_back((neighbor, steps + 1)) }
  }

  reached
}

// Whether one swim or lunge can take the whale there, which is at most two steps through water.
pub fn Sea.is_in_reach(self, from: Cell, to: Cell) -> Bool {
  claim if result { @water.has(to) and from.steps_to(to) <= 2 }
  claim result == @is_one_swim(from, to)

  if not @water.has(to) { return false }
  from.steps_to(to) <= 1 or from.neighbors().any(via => @water.has(via) and via.steps_to(to) == 1)
}

// Whether a path of at most two steps leads there, with every step ending in water.
pub spec fn Sea.is_one_swim(self, from: Cell, to: Cell) -> Bool {
  @water.has(to)
    and (from.steps_to(to) <= 1
      or any via in @water { from.steps_to(via) == 1 and via.steps_to(to) == 1 })
}
