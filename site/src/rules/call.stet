// What a call does: the echo that comes back, and the fright that it gives the herring.
import ./cell { Cell }
import ./curtain { Curtain }
import ./sea { Sea }

pub const farthest_near = 2
pub const farthest_middling = 4

pub type Echo = near | middling | far

// A call is made from the whale's cell, among the curtains that are standing at the time.
pub data Call { whale: Cell, curtains: List<Curtain> }

// The echo tells where the school was before it fled. Rocks and curtains don't muffle it.
pub fn Call.echo_from(self, school: Cell) -> Echo {
  claim (result == :near) == (@whale.steps_to(school) <= 2)
  claim (result == :far) == (@whale.steps_to(school) >= 5)

  steps = @whale.steps_to(school)
  if steps <= farthest_near { :near } else if steps <= farthest_middling { :middling } else { :far }
}

// Whether a school could flee to this neighbor of its cell.
pub fn Call.is_way_out(self, sea: Sea, school: Cell, neighbor: Cell) -> Bool {
  claim if school.steps_to(neighbor) == 1 {
    result
      == (@whale.steps_to(neighbor) == @whale.steps_to(school) + 1
        and (sea.water.has(neighbor) or sea.deep.has(neighbor))
        and every curtain in @curtains { not curtain.separates(school, neighbor) })
  }

  @whale.steps_to(neighbor) > @whale.steps_to(school)
    and not sea.is_rock(neighbor)
    and not @curtains.any(curtain => curtain.separates(school, neighbor))
}

// Where a school ends up. It takes the way out that leads most directly away from the whale, or of
// two such, the first clockwise from north. If there's none, it's cornered and stays where it is.
pub fn Call.startle(self, sea: Sea, school: Cell) -> Cell {
  claim (result == school) == every way in school.neighbors() { not @is_way_out(sea, school, way) }
  claim every way in school.neighbors() {
    if @is_way_out(sea, school, way) {
      @whale.squared_distance_to(result) >= @whale.squared_distance_to(way)
    }
  }

  // It passes over a way out that comes earlier in the clockwise order only for a more direct one.
  spec ways = school.neighbors()
  claim every taken in 0..6 {
    every earlier in 0..taken {
      if ways[taken] == result and @is_way_out(sea, school, ways[earlier]) {
        @whale.squared_distance_to(result) > @whale.squared_distance_to(ways[earlier])
      }
    }
  }

  // A school never leaps, never comes closer, and never passes into rock or through a curtain.
  claim if result != school {
    school.steps_to(result) == 1
      and @whale.steps_to(result) > @whale.steps_to(school)
      and not sea.is_rock(result)
      and every curtain in @curtains { not curtain.separates(school, result) }
  }

  // A curtain always holds a school in the cell that it was blown behind, while the whale stays
  // put.
  claim every curtain in @curtains {
    if curtain.center == @whale and curtain.middle == school { result == school }
  }

  var best = school
  for way in school.neighbors() {
    if not @is_way_out(sea, school, way) { continue }
    if best == school or @whale.squared_distance_to(way) > @whale.squared_distance_to(best) {
      best = way
    }
  }

  best
}

pub fn Call.corners(self, sea: Sea, school: Cell) -> Bool { @startle(sea, school) == school }

// All that the player learns from a call. A dive gives itself away, since it ends the hunt.
pub data Answer { echo: Echo, has_dived: Bool }

pub fn Call.answer_from(self, sea: Sea, school: Cell) -> Answer {
  Answer { echo: @echo_from(school), has_dived: sea.deep.has(@startle(sea, school)) }
}

// What's left of a cloud of possible cells, once this call has had its answer.
pub fn Call.narrow(self, sea: Sea, cloud: Set<Cell>, answer: Answer) -> Set<Cell> {
  claim every from in cloud {
    if @answer_from(sea, from) == answer { result.has(@startle(sea, from)) }
  }

  claim every to in result {
    any from in cloud {
      @answer_from(sea, from) == answer and @startle(sea, from) == to
    }
  }

  var narrowed = Set<Cell>()
  for cell in cloud {
    if @answer_from(sea, cell) == answer { narrowed.add(@startle(sea, cell)) }
  }

  narrowed
}
