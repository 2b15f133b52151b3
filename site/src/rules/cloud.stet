// The cloud of cells where the school may be.
import ./call { Answer, Call, Echo }
import ./cell { Cell }
import ./sea { Sea }

pub data Clue { call: Call, answer: Answer }

// Where a school that began at `haunt` would be now. It's none if that school would have answered
// some call differently.
pub spec fn follow(sea: Sea, haunt: Cell, clues: [Clue]) -> Cell? {
  clue = clues.last() else return haunt
  before = try follow(sea, haunt, clues[..clues.size - 1])
  if clue.call.answer_from(sea, before) != clue.answer { return none }
  clue.call.startle(sea, before)
}

pub type Cloud {
  pub readonly sea: Sea,
  pub readonly clues: List<Clue>,
  pub readonly cells: Set<Cell>,
}
  // The cloud has every cell that fits all the clues, and no other.
  claim every haunt in @sea.haunts {
    if follow(@sea, haunt, @clues) is some(cell) { @cells.has(cell) }
  }
  claim every cell in @cells {
    any haunt in @sea.haunts { follow(@sea, haunt, @clues) == cell }
  }

pub fn Cloud.new(sea: Sea) -> Cloud { Cloud { sea, clues: [], cells: sea.haunts } }

pub fn Cloud.learn(edit self, clue: Clue) {
  claim identical(@sea, old @sea) and @clues == old @clues + [clue]
  claim every cell in old @cells {
    if clue.call.answer_from(@sea, cell) == clue.answer {
      @cells.has(clue.call.startle(@sea, cell))
    }
  }

  @cells = clue.call.narrow(@sea, @cells, clue.answer)
  @clues.push(clue)
}

pub fn Cloud.is_sure(self) -> Bool { @cells.size == 1 }

// How many of the cells would give this echo to a call.
pub fn Cloud.count_echoing(self, call: Call, echo: Echo) -> Int {
  @cells.count(cell => call.echo_from(cell) == echo)
}

// From how many of the cells a call would drive the school into the deep.
pub fn Cloud.count_diving(self, call: Call) -> Int {
  @cells.count(cell => call.answer_from(@sea, cell).has_dived)
}
