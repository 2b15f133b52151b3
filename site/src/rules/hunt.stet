// One hunt, from the first call to the lunge. Only this file knows where the school is.
import ./call { Call }
import ./cell { Cell }
import ./cloud { Cloud, Clue, Sounding }
import ./curtain { Curtain, curtain_turns }
import ./position { Move, Position, Refusal }
import ./sea { Sea }

pub type Outcome = caught | missed | dived | out_of_breath

// How things stood after a move. The first step of a hunt has no move.
pub data Step { move: Move?, position: Position, school: Cell }

pub type Hunt {
  pub readonly position: Position,
  pub readonly outcome: Outcome?,
  // The school is in exactly this one cell.
  school: Cell,
  steps: List<Step>,
}
  // The cloud never rules out the cell that the school is really in.
  claim @position.cloud.cells.has(@school)
  claim every curtain in @position.curtains {
    curtain.blown_on <= @position.turn < curtain.blown_on + curtain_turns
  }
  claim every newer in 0..@position.curtains.size {
    every older in 0..newer {
      @position.curtains[older].blown_on <= @position.curtains[newer].blown_on
    }
  }
  claim @outcome is not none or @position.turn < @position.breath
  claim 0 <= @position.turn <= @position.breath
  // The story leads up to the present, and at each step of it the cloud had the school in it.
  claim @steps.last() is some(now) and now.school == @school and identical(now.position, @position)
  claim every step in @steps { step.position.cloud.cells.has(step.school) }
  claim every i in 0..@steps.size { (@steps[i].move is none) == (i == 0) }
  // The trail that's shown moves only on a call, and then by the rule of the fright.
  claim every i in 1..@steps.size { is_next_on_trail(@steps[i - 1], @steps[i]) }

spec fn is_next_on_trail(before: Step, after: Step) -> Bool {
  call = Call { whale: before.position.whale, curtains: before.position.curtains }
  after.school
    == if after.move == :call {
      call.startle(before.position.cloud.sea, before.school)
    } else {
      before.school
    }
}

// Where a move would leave a school that's in this cell.
spec fn moved_by(move: Move, before: Position, school: Cell) -> Cell {
  call = Call { whale: before.whale, curtains: before.curtains }
  if move == :call { call.startle(before.cloud.sea, school) } else { school }
}

// Whether a move would turn out the same for the player, with the school in either of two cells.
spec fn turns_out_alike(move: Move, before: Position, a: Cell, b: Cell) -> Bool {
  call = Call { whale: before.whale, curtains: before.curtains }
  match move {
    :call => call.answer_from(before.cloud.sea, a) == call.answer_from(before.cloud.sea, b)
    :lunge(cell) => (a == cell) == (b == cell)
    :swim(_) | :blow(_) => true
  }
}

pub fn Hunt.new(sea: Sea, school: Cell, breath: Int, curtains: Int) -> Hunt {
  require sea.haunts.has(school) and breath > 0
  claim result.school == school and result.position.cloud.clues.is_empty()
  claim identical(result.position.cloud.sea, sea) and result.position.cloud.cells == sea.haunts
  claim result.position.whale == sea.whale_start and result.outcome is none
  claim result.position.curtains.is_empty() and result.position.curtains_left == curtains
  claim result.position.turn == 0 and result.position.breath == breath
  claim result.steps.size == 1 and result.steps[0].school == school
  claim result.moves().is_empty()

  position = Position { cloud: Cloud(sea), whale: sea.whale_start, curtains_left: curtains, breath }
  Hunt { position, outcome: none, school, steps: [Step { move: none, position, school }] }
}

// Every step of the hunt, with the school's real trail. It's a secret until the hunt is over.
pub fn Hunt.story(self) -> [Step]? {
  claim (result is none) == (@outcome is none)
  claim if result is some(steps) { identical(steps, @steps[..]) }

  if @outcome is none { none } else { @steps[..] }
}

// The moves that have been made, which are no secret.
pub fn Hunt.moves(self) -> List<Move> { @steps.filter_map(step => step.move) }

// The sea, the whale and the school as the hunt began.
pub spec fn Hunt.beginning(self) -> Step { @steps[0] }

// A lunge is judged by this, which is what the player knew when they made it.
pub fn Hunt.cloud_before_last_move(self) -> read Cloud {
  @steps[max(@steps.size - 2, 0)].position.cloud
}

// Fails with a Refusal if the move isn't allowed. The claims are in six groups, and the first three
// are what SPEC.md asks for.
pub fn Hunt.play(edit self, move: Move) {
  spec before = old @position

  // 1. The school never crosses a standing curtain.
  //
  // Only a call moves it, by one step, and never over a border on which bubbles are drawn.
  claim if @school != old @school {
    move == :call
      and (old @school).steps_to(@school) == 1
      and every curtain in before.curtains { not curtain.separates(old @school, @school) }
  }

  claim every curtain in before.curtains {
    not curtain.borders().has((old @school, @school))
      and not curtain.borders().has((@school, old @school))
  }

  // 2. The cloud has just the cells that fit every call and move so far.
  //
  // Whatever the move, it keeps just the schools that the player can't tell from the real one.
  claim every from in before.cloud.cells {
    if succeeds and turns_out_alike(move, before, from, old @school) {
      @position.cloud.cells.has(moved_by(move, before, from))
    }
  }

  claim every cell in @position.cloud.cells {
    fails or any from in before.cloud.cells {
      turns_out_alike(move, before, from, old @school) and moved_by(move, before, from) == cell
    }
  }

  claim if move is :swim(_) | :blow(_) { identical(@position.cloud, before.cloud) }

  // Its clues are the calls and the lunge that were made, as they really turned out. Cloud claims
  // that its cells are those that fit all of its clues.
  claim identical(@position.cloud.sea, before.cloud.sea)
  claim if succeeds and move == :call {
    call = Call { whale: before.whale, curtains: before.curtains }
    clue = Clue.call(Sounding { call, answer: call.answer_from(before.cloud.sea, old @school) })
    @position.cloud.clues == before.cloud.clues + [clue]
      and @school == call.startle(before.cloud.sea, old @school)
  } else if succeeds and move is :lunge(cell) {
    @position.cloud.clues == before.cloud.clues + [Clue.lunge(cell, @outcome == :caught)]
  } else {
    @position.cloud.clues == before.cloud.clues
  }

  // The echo tells how far off the school was before it fled.
  claim if succeeds and move == :call {
    steps = before.whale.steps_to(old @school)
    @position.cloud.last_sounding() is some(Sounding { answer, .. })
      and (answer.echo == :near) == (steps <= 2)
      and (answer.echo == :far) == (steps >= 5)
  }

  // 3. A curtain lasts a whole number of turns.
  //
  // Every move but a curtain takes one turn, and a curtain stands until its turns are up.
  claim if succeeds {
    @position.turn == before.turn + if move is :blow(_) { 0 } else { 1 }
  }

  claim every curtain in before.curtains {
    @position.curtains.has(curtain) == (@position.turn < curtain.blown_on + curtain_turns)
  }

  // Only a blow raises a curtain, and it uses up one of those that are left.
  claim if succeeds and move is :blow(middle) {
    blown = Curtain { center: before.whale, middle, blown_on: before.turn }
    @position.curtains == before.curtains + [blown]
  }

  claim every curtain in @position.curtains {
    before.curtains.has(curtain) or move == :blow(curtain.middle)
  }

  claim if succeeds and move is :blow(_) {
    before.curtains_left > 0 and @position.curtains_left == before.curtains_left - 1
  } else {
    @position.curtains_left == before.curtains_left
  }

  // 4. The whale makes just the moves that are allowed.
  //
  // A move that's refused changes nothing, and no move gives the whale more breath.
  claim fails == (old @outcome is not none or before.refusal(move) is not none)
  claim if fails { identical(self, old self) }
  claim @position.breath == before.breath

  // Only a swim or a lunge moves the whale, and never far, or out of the water.
  claim if succeeds and move is :swim(cell) | :lunge(cell) {
    @position.whale == cell
      and before.whale.steps_to(cell) <= 2
      and before.cloud.sea.water.has(cell)
  } else {
    @position.whale == before.whale
  }

  // A swim or a curtain does just what its preview showed.
  claim if succeeds and move is :swim(_) | :blow(_) {
    @position.next_call() == before.call_after(move)
  }

  // 5. A hunt ends just by a lunge, a dive or the last breath.
  //
  // A lunge or a dive on the last breath counts as that, and not as running out.
  claim if succeeds {
    has_dived = move == :call and before.cloud.sea.deep.has(@school)
    (@outcome is some(:caught | :missed)) == (move is :lunge(_))
      and (@outcome == :dived) == has_dived
      and (@outcome is none)
        == (move is not :lunge(_) and not has_dived and @position.turn < before.breath)
  }

  // A player who's sure never misses, and nobody catches a school that's somewhere else.
  claim if succeeds and move is :lunge(_) and before.cloud.cells.size == 1 { @outcome == :caught }
  claim if succeeds { (@outcome == :caught) == (move == :lunge(@school)) }

  // A school is never lost to a call that the player wasn't warned of.
  claim if succeeds and before.is_call_risky() returns false { @outcome != :dived }
  claim if succeeds and move == :call and before.could_call_lose() returns false {
    @outcome is none
  }

  // A swim ends the hunt just on the last breath, when nothing but a lunge can win.
  claim if succeeds and move is :swim(_) { (@outcome is not none) == before.is_last_breath() }
  claim if succeeds and before.is_last_breath() and move is :swim(_) | :call {
    @outcome is some(:out_of_breath | :dived)
  }

  // 6. The story is true.
  //
  // Each move adds itself, the position that it led to and the school's real cell. The rest of the
  // story stays as it was.
  claim if succeeds {
    identical(@steps, old @steps + [Step { move, position: @position, school: @school }])
  }

  claim if succeeds { @moves() == old @moves() + [move] }
  claim identical(@beginning(), old @beginning())

  // So a lucky catch can't pass for a sure one.
  claim if succeeds { identical(@cloud_before_last_move(), before.cloud) }

  if @outcome is not none { fail Refusal.hunt_is_over }
  if @position.refusal(move) is some(refusal) { fail refusal }

  match move {
    :call => {
      call = @position.next_call()
      answer = call.answer_from(@position.cloud.sea, @school)
      @school = call.startle(@position.cloud.sea, @school)
      @position.cloud.learn(:call(Sounding { call, answer }))
      if answer.has_dived { @outcome = :dived }
    }
    :swim(cell) => @position.whale = cell
    :blow(cell) => @position.blow(cell)
    :lunge(cell) => {
      @position.whale = cell
      @position.cloud.learn(:lunge(cell, cell == @school))
      @outcome = if cell == @school { :caught } else { :missed }
    }
  }

  if move is not :blow(_) { @position.end_turn() }
  if @outcome is none and @position.turns_left() == 0 { @outcome = :out_of_breath }
  @steps.push(Step { move, position: @position, school: @school })
}
