// The cloud of cells where the school may be.
import ./call { Answer, Call, Echo }
import ./cell { Cell }
import ./sea { Sea }

pub data Sounding { call: Call, answer: Answer }

// A move that told the player something. A swim or a curtain tells them nothing.
pub type Clue = call(Sounding) | lunge(cell: Cell, is_catch: Bool)

// Where the clue's move would have left a school that was in this cell. It's none if the move would
// then have turned out differently.
spec fn Clue.leaves(self, sea: Sea, school: Cell) -> Cell? {
  match self {
    :call(Sounding { call, answer }) => if call.answer_from(sea, school) == answer {
      call.startle(sea, school)
    } else {
      none
    }
    :lunge(cell, is_catch) => if (school == cell) == is_catch { school } else { none }
  }
}

// Where a school that began at `haunt` would be now. It's none if it doesn't fit some clue.
pub spec fn follow(sea: Sea, haunt: Cell, clues: [Clue]) -> Cell? {
  clue = clues.last() else return haunt
  clue.leaves(sea, try follow(sea, haunt, clues[..clues.size - 1]))
}

pub type Cloud {
  pub readonly sea: Sea,
  pub readonly clues: List<Clue>,
  pub readonly cells: Set<Cell>,
}
  // The cloud has every cell that fits all the clues, and no other.
  claim every haunt in @sea.haunts {
    if follow(@sea, haunt, @clues) is some(cell) { @cells.has(cell) }
  }
  claim every cell in @cells {
    any haunt in @sea.haunts { follow(@sea, haunt, @clues) == cell }
  }

pub fn Cloud.new(sea: Sea) -> Cloud { Cloud { sea, clues: [], cells: sea.haunts } }

pub fn Cloud.learn(edit self, clue: Clue) {
  claim identical(@sea, old @sea) and @clues == old @clues + [clue]
  claim every cell in old @cells {
    if clue.leaves(@sea, cell) is some(after) { @cells.has(after) }
  }

  @cells = match clue {
    :call(Sounding { call, answer }) => call.narrow(@sea, @cells, answer)
    :lunge(struck, is_catch) => @cells.filter(cell => (cell == struck) == is_catch)
  }

  @clues.push(clue)
}

// The latest clue, if that was a call.
pub fn Cloud.last_sounding(self) -> read Sounding? {
  if @clues.last() is some(:call(sounding)) { sounding } else { none }
}

pub fn Cloud.is_sure(self) -> Bool { @cells.size == 1 }

// How many of the cells would give this echo to a call.
pub fn Cloud.count_echoing(self, call: Call, echo: Echo) -> Int {
  @cells.count(cell => call.echo_from(cell) == echo)
}

// From how many of the cells a call would drive the school into the deep.
pub fn Cloud.count_diving(self, call: Call) -> Int {
  @cells.count(cell => call.answer_from(@sea, cell).has_dived)
}
