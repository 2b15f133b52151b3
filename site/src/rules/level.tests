// Random hunts on every level, compared with a second version of the rules. That one is written
// differently on purpose: it measures in the plane, and it keeps a countdown on each border.
import random
import ./helpers { random_move }
import ./levels { levels }
import ./position { Move }

data Border { a: Cell, b: Cell, turns: Int }

// A ghost is a school that began in one of the haunts, and has echoed just as the real one has.
data Model { whale: Cell, school: Cell, ghosts: List<Cell>, borders: List<Border> = [] }

fn steps(a: Cell, b: Cell) -> Int {
  (x, y) = (Int(a.column - b.column), Int(a.row - b.row))
  (x.abs() + y.abs() + (x + y).abs()) / 2
}

// How far east and north `to` lies, in cells' widths.
fn offset(from: Cell, to: Cell) -> (F64, F64) {
  rows = F64(to.row - from.row)
  (F64(to.column - from.column) + rows / 2.0, -rows * 0.75.sqrt())
}

fn Model.flight(self, sea: Sea, from: Cell) -> Cell {
  ways = from.within(1).filter(to => {
    is_walled = @borders.any(it => (it.a, it.b) == (from, to) or (it.a, it.b) == (to, from))
    sea.cells().has(to) and not is_walled and steps(@whale, to) == steps(@whale, from) + 1
  })

  ranked = ways.sorted_by(to => {
    ((east, north), (step_east, step_north)) = (offset(@whale, to), offset(from, to))
    (-east.hypot(north).round_to(6), step_east.atan2(step_north).to_degrees().floor_mod(360.0))
  })

  ranked.first() else from
}

fn Model.report(self, sea: Sea, from: Cell) -> (Bool, Bool, Bool) {
  (steps(@whale, from) < 3, steps(@whale, from) < 5, sea.deep.has(@flight(sea, from)))
}

fn Model.play(edit self, sea: Sea, move: Move) {
  match move {
    :call => {
      alike = @ghosts.filter(ghost => @report(sea, ghost) == @report(sea, @school))
      @ghosts = alike.map(ghost => @flight(sea, ghost))
      @school = @flight(sea, @school)
    }
    :swim(cell) | :lunge(cell) => @whale = cell
    :blow(middle) => return @blow(middle)
  }

  for edit border in @borders { border.turns -= 1 }
  @borders.retain(border => border.turns > 0)
}

fn Model.blow(edit self, middle: Cell) {
  for a in middle.within(2) {
    if steps(@whale, a) != steps(@whale, middle) { continue }
    for b in a.neighbors() {
      if steps(@whale, b) > steps(@whale, a) { @borders.push(Border { a, b, turns: 3 }) }
    }
  }
}

test "the school and the cloud go where a second version of the rules says" (seed: u32) {
  set_time_limit(120s)
  var rng = random.new(seed)
  level = levels[rng.below(levels.size)]
  haunts = level.sea.haunts.keys()
  school = haunts[rng.below(haunts.size)]
  var hunt = level.begin(school)
  var model = Model { whale: level.sea.whale_start, school, ghosts: haunts }
  var trail: List<Cell> = [school]
  while hunt.outcome is none {
    move = random_move(edit rng, model.whale)
    if hunt.position.refusal(move) is not none { continue }
    hunt.play(move)
    model.play(level.sea, move)
    trail.push(model.school)
    expect hunt.position.cloud.cells == Set.of(model.ghosts)
  }

  expect hunt.story().map(story => story.map(step => step.school)) == trail
}
