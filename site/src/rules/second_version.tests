// Random hunts on every level, compared with a second version of the rules. That one is written
// differently on purpose: it measures in the plane, and it keeps a countdown on each border.
import random
import ./cell { Cell }
import ./hunt { Outcome }
import ./level { Level }
import ./levels { levels }
import ./position { Move, Position, Refusal }
import ./random_play { random_move }
import ./sea { Sea }

data Border { a: Cell, b: Cell, turns: Int }

// A ghost is a school that began in one of the haunts, and has echoed just as the real one has.
data Model {
  whale: Cell,
  school: Cell,
  ghosts: List<Cell>,
  breath: Int,
  curtains: Int,
  borders: List<Border> = [],
  blown_this_turn: List<Cell> = [],
  outcome: Outcome? = none,
}

fn Model.new(level: Level, school: Cell) -> Model {
  (whale, ghosts) = (level.sea.whale_start, level.sea.haunts.keys())
  Model { whale, school, ghosts, breath: level.par + 5, curtains: level.curtains }
}

fn steps(a: Cell, b: Cell) -> Int {
  (x, y) = (Int(a.column - b.column), Int(a.row - b.row))
  (x.abs() + y.abs() + (x + y).abs()) / 2
}

// How far east and north `to` lies, in cells' widths.
fn offset(from: Cell, to: Cell) -> (F64, F64) {
  rows = F64(to.row - from.row)
  (F64(to.column - from.column) + rows / 2.0, -rows * 0.75.sqrt())
}

fn Model.flight(self, sea: Sea, from: Cell) -> Cell {
  ways = from.within(1).filter(to => {
    is_walled = @borders.any(it => (it.a, it.b) == (from, to) or (it.a, it.b) == (to, from))
    sea.cells().has(to) and not is_walled and steps(@whale, to) == steps(@whale, from) + 1
  })

  ranked = ways.sorted_by(to => {
    ((east, north), (step_east, step_north)) = (offset(@whale, to), offset(from, to))
    (-east.hypot(north).round_to(6), step_east.atan2(step_north).to_degrees().floor_mod(360.0))
  })

  ranked.first() else from
}

fn Model.report(self, sea: Sea, from: Cell) -> (Bool, Bool, Bool) {
  (steps(@whale, from) < 3, steps(@whale, from) < 5, sea.deep.has(@flight(sea, from)))
}

fn Model.play(edit self, sea: Sea, move: Move) {
  match move {
    :call => {
      alike = @ghosts.filter(ghost => @report(sea, ghost) == @report(sea, @school))
      @ghosts = alike.map(ghost => @flight(sea, ghost))
      @school = @flight(sea, @school)
      if not sea.water.has(@school) { @outcome = :dived }
    }
    :swim(cell) => @whale = cell
    :lunge(cell) => {
      @whale = cell
      @ghosts = if cell == @school { [cell] } else { @ghosts.filter(ghost => ghost != cell) }
      @outcome = if @whale == @school { :caught } else { :missed }
    }
    :blow(middle) => return @blow(middle)
  }

  @breath -= 1
  if @breath == 0 { @outcome = @outcome else Outcome.out_of_breath }
  @blown_this_turn.clear()
  for edit border in @borders { border.turns -= 1 }
  @borders.retain(border => border.turns > 0)
}

fn Model.blow(edit self, middle: Cell) {
  @curtains -= 1
  @blown_this_turn.push(middle)
  for a in middle.within(2) {
    if steps(@whale, a) != steps(@whale, middle) { continue }
    for b in a.neighbors() {
      if steps(@whale, b) > steps(@whale, a) { @borders.push(Border { a, b, turns: 3 }) }
    }
  }
}

// The cells that two strokes can reach, where a stroke may stay in place.
fn Model.reach(self, sea: Sea) -> Set<Cell> {
  var reached = Set.of([@whale])
  for _ in 0..2 {
    reached = Set.of(sea.water.keys().filter(to => reached.any(from => steps(from, to) <= 1)))
  }

  reached
}

// Every objection to a move, with the one that the player is told of first.
fn Model.objections(self, sea: Sea, reach: Set<Cell>, move: Move) -> List<Refusal> {
  checks: List<(Bool, Refusal)> = match move {
    :call => []
    :swim(cell) => [
      (cell == @whale, :already_there),
      (sea.deep.has(cell), :too_deep),
      (not sea.water.has(cell), :rock),
      (not reach.has(cell), :out_of_reach),
    ]
    :blow(cell) => [
      (@curtains == 0, :no_curtains_left),
      (sea.deep.has(cell), :too_deep),
      (not sea.water.has(cell), :rock),
      (steps(@whale, cell) >= 5, :out_of_range),
      (@blown_this_turn.has(cell), :already_blown),
    ]
    :lunge(cell) => [
      (not @ghosts.has(cell), :outside_cloud),
      (not reach.has(cell), :out_of_reach),
      (reach.has(cell) and @flight(sea, cell) != cell, :not_cornered),
    ]
  }

  checks.filter(check => check.0).map(check => check.1)
}

fn expect_alike(position: Position, model: Model) {
  expect position.cloud.cells == Set.of(model.ghosts)
  expect position.whale == model.whale
  expect (position.turns_left(), position.curtains_left) == (model.breath, model.curtains)

  drawn = position.curtains.flat_map(curtain => {
    curtain.borders().map(((a, b)) => Border { a, b, turns: curtain.turns_left(position.turn) })
  })

  expect Set.of(drawn) == Set.of(model.borders)
}

// Asks both versions about every move at every cell, and returns those that are allowed.
fn allowed_moves(position: Position, model: Model, edit met: Met) -> List<Move> {
  sea = position.cloud.sea
  reach = model.reach(sea)
  var allowed = List<Move>()
  for cell in Set.of(sea.cells().flat_map(it => it.within(1))) {
    for move in [Move.swim(cell), :blow(cell), :lunge(cell)] {
      refusal = position.refusal(move)
      expect refusal == model.objections(sea, reach, move).first()
      if refusal is some(reason) { met.refusals.add(reason) } else { allowed.push(move) }
    }
  }

  allowed
}

// What some hunts have come across.
data Met { outcomes: Set<Outcome> = Set(), refusals: Set<Refusal> = Set() }

// Plays one random hunt to its end in both versions. Some of its moves are refused.
fn compare_hunt(edit rng: random.Rng, level: Level, edit met: Met) {
  school = level.sea.haunts.key_at(rng.below(level.sea.haunts.size))
  var hunt = level.begin(school), model = Model(level, school)
  var story: List<(Move?, Model)> = [(none, model)]
  while model.outcome is none {
    allowed = allowed_moves(hunt.position, model, edit met)
    lunge = rng.choice(allowed.filter(it => it is :lunge(_)))
    move = if lunge is some(it) and rng.below(3) == 0 {
      it
    } else {
      random_move(edit rng, model.whale)
    }

    if move == :call or allowed.has(move) {
      hunt.play(move)
      model.play(level.sea, move)
      story.push((move, model))
    } else {
      expect hunt.play(move) fails _
    }

    expect hunt.outcome == model.outcome
    expect_alike(hunt.position, model)
  }

  if model.outcome is some(outcome) { met.outcomes.add(outcome) }
  expect hunt.play(:call) fails Refusal.hunt_is_over

  told = hunt.story() else panic("the hunt is over")
  expect told.map(step => (step.move, step.school))
    == story.map(((move, then)) => (move, then.school))
  for i, step in told { expect_alike(step.position, story[i].1) }
}

// A small sea with rocks and deeps strewn over it, in shapes that no level has.
fn random_level(edit rng: random.Rng) -> Level {
  (whale_start, haunt) = (Cell(0, 0), Cell(rng.below(5) - 2, rng.below(3) - 1))
  var sea = Sea {
    water: Set.of([whale_start, haunt]),
    deep: Set(),
    haunts: Set.of([haunt]),
    whale_start,
  }

  for cell in Cell(1, 0).within(4).filter(it => it != whale_start and it != haunt) {
    kind = rng.below(12)
    if kind == 0 { sea.deep.add(cell) }
    if kind >= 4 { sea.water.add(cell) }
    if kind >= 9 { sea.haunts.add(cell) }
  }

  Level { name: "", introduction: "", sea, curtains: rng.below(5), par: rng.below(6) }
}

test "every refusal, outcome and step is as the second version says" (seed: u32) {
  set_time_limit(120s)
  var rng = random.new(seed), met = Met {}
  compare_hunt(edit rng, levels[rng.below(levels.size)], edit met)
  compare_hunt(edit rng, random_level(edit rng), edit met)
}

test "those random hunts meet every outcome and every refusal" {
  set_time_limit(120s)
  var rng = random.new(1), met = Met {}
  for _ in 0..30 { compare_hunt(edit rng, random_level(edit rng), edit met) }
  expect met.outcomes == Set.of(Outcome.all)
  expect met.refusals == Set.of(Refusal.all.filter(it => it != :hunt_is_over))
}
