// All that the player can see of a hunt, and which moves it allows.
import json { Json }
import ./call { Call }
import ./cell { Cell }
import ./cloud { Cloud }
import ./curtain { Curtain, curtain_range }

pub type Move = call | swim(Cell) | blow(Cell) | lunge(Cell)
Move is Json

pub type Refusal =
  | hunt_is_over
  | rock
  | too_deep
  | already_there
  | out_of_reach
  | out_of_range
  | no_curtains_left
  | already_blown
  | outside_cloud
  | not_cornered

pub data Position {
  cloud: Cloud,
  whale: Cell,
  // These are only the curtains that are still standing.
  curtains: List<Curtain> = [],
  curtains_left: Int,
  // How many turns have been taken, out of the `breath` that the whale began with.
  turn: Int = 0,
  breath: Int,
}

pub fn Position.turns_left(self) -> Int { @breath - @turn }

// Whether any move but a curtain would end the hunt.
pub fn Position.is_last_breath(self) -> Bool { @turns_left() == 1 }

// The call that the whale would make now.
pub fn Position.next_call(self) -> Call { Call { whale: @whale, curtains: @curtains } }

// Whether that call could drive the school into the deep.
pub fn Position.is_call_risky(self) -> Bool {
  claim result
    == any cell in @cloud.cells { @cloud.sea.deep.has(@next_call().startle(@cloud.sea, cell)) }

  @cloud.count_diving(@next_call()) > 0
}

// Whether that call could lose the hunt, by a dive or by spending the last breath.
pub fn Position.could_call_lose(self) -> Bool { @is_last_breath() or @is_call_risky() }

// The curtain that the whale would blow now, behind this cell.
pub fn Position.curtain_behind(self, middle: Cell) -> Curtain {
  Curtain { center: @whale, middle, blown_on: @turn }
}

pub fn Position.blow(edit self, middle: Cell) {
  @curtains.push(@curtain_behind(middle))
  @curtains_left -= 1
}

pub fn Position.end_turn(edit self) {
  @turn += 1
  turn = @turn
  @curtains.retain(curtain => curtain.turns_left(turn) > 0)
}

// The call that the whale could make after a swim or a curtain that it's thinking of.
pub fn Position.call_after(self, move: Move?) -> Call {
  match move {
    some(:swim(whale)) => Call { whale, curtains: @curtains.filter(it => it.turns_left(@turn) > 1) }
    some(:blow(middle)) => Call { whale: @whale, curtains: @curtains + [@curtain_behind(middle)] }
    else => @next_call()
  }
}

// Why a move isn't allowed, or none if it is. This can't give the school away, since a Position
// doesn't know where that is.
pub fn Position.refusal(self, move: Move) -> Refusal? {
  claim (result is none) == @allows(move)
  claim if result is some(reason) { @is_true_of(reason, move) }

  match move {
    :call => none
    :swim(cell) => if cell == @whale { :already_there } else { @refusal_to_reach(cell) }
    :blow(cell) => @refusal_to_blow(cell)
    :lunge(cell) => @refusal_to_lunge(cell)
  }
}

fn Position.refusal_to_reach(self, cell: Cell) -> Refusal? {
  if @cloud.sea.is_rock(cell) { return :rock }
  if not @cloud.sea.water.has(cell) { return :too_deep }
  if not @cloud.sea.is_in_reach(@whale, cell) { return :out_of_reach }
  none
}

fn Position.refusal_to_blow(self, cell: Cell) -> Refusal? {
  if @curtains_left <= 0 { return :no_curtains_left }
  if @cloud.sea.is_rock(cell) { return :rock }
  if not @cloud.sea.water.has(cell) { return :too_deep }
  if @whale.steps_to(cell) > curtain_range { return :out_of_range }
  if @curtains.has(@curtain_behind(cell)) { return :already_blown }
  none
}

// Herring that have a way out would outswim a lunge. A lunge that can't succeed is refused, so that
// a slip of the hand doesn't end the hunt.
fn Position.refusal_to_lunge(self, cell: Cell) -> Refusal? {
  if not @cloud.cells.has(cell) { return :outside_cloud }
  if not @cloud.sea.is_in_reach(@whale, cell) { return :out_of_reach }
  if not @next_call().corners(@cloud.sea, cell) { return :not_cornered }
  none
}

// The moves that README.md allows.
spec fn Position.allows(self, move: Move) -> Bool {
  sea = @cloud.sea
  match move {
    :call => true
    :swim(cell) => cell != @whale and sea.is_one_swim(@whale, cell)
    :blow(cell) => @curtains_left > 0
      and sea.water.has(cell)
      and @whale.steps_to(cell) <= 4
      and not @has_just_blown(cell)
    :lunge(cell) =>
      @cloud.cells.has(cell) and sea.is_one_swim(@whale, cell) and not @has_way_out(cell)
  }
}

// Whether the reason that the player is given for a refusal is a true one.
spec fn Position.is_true_of(self, reason: Refusal, move: Move) -> Bool {
  sea = @cloud.sea
  match (reason, move) {
    (:rock, :swim(cell) | :blow(cell)) => not sea.water.has(cell) and not sea.deep.has(cell)
    (:too_deep, :swim(cell) | :blow(cell)) => sea.deep.has(cell)
    (:already_there, :swim(cell)) => cell == @whale
    (:out_of_reach, :swim(cell) | :lunge(cell)) => not sea.is_one_swim(@whale, cell)
    (:out_of_range, :blow(cell)) => @whale.steps_to(cell) > 4
    (:no_curtains_left, :blow(_)) => @curtains_left <= 0
    (:already_blown, :blow(cell)) => @has_just_blown(cell)
    (:outside_cloud, :lunge(cell)) => not @cloud.cells.has(cell)
    (:not_cornered, :lunge(cell)) => @has_way_out(cell)
    else => false
  }
}

spec fn Position.has_just_blown(self, middle: Cell) -> Bool {
  any it in @curtains {
    it.center == @whale and it.middle == middle and it.blown_on == @turn
  }
}

spec fn Position.has_way_out(self, school: Cell) -> Bool {
  call = Call { whale: @whale, curtains: @curtains }
  any way in school.neighbors() { call.is_way_out(@cloud.sea, school, way) }
}
