// The old whale gives hints, and sets each level's par. She sees only what the player sees. She
// plays well, but she looks only a little way ahead, so she can be beaten.
import ./call { Answer, Call, Echo }
import ./cell { Cell }
import ./cloud { Cloud, Sounding }
import ./curtain { Curtain, curtain_range, curtain_spread }
import ./position { Move, Position }
import ./sea { Sea }

// Her rules of thumb are all in turns.
const turns_to_halve_a_cloud = 1.2
const worth_of_a_curtain = 0.4
const turns_to_pin_on_the_shore = 1.0
const turns_to_drive_ashore = 3.0

// How many calls in a row she thinks through.
const foresight = 2

// With this many turns left or fewer, she won't give up her last lunge for the sake of a call.
const last_turns = 5

// A guess is a lunge at a cloud of several cells, or a swim or a curtain toward such a lunge.
pub data Advice { move: Move, is_guess: Bool = false }

// Her next move, or none if she sees no way to catch the school.
pub fn advise(position: Position) -> Advice? {
  decreases (moves_left(position), 1)
  claim terminates
  claim if result is some(advice) { position.refusal(advice.move) is none }

  // A lunge that she doesn't call a guess is at the only cell where the school can be.
  claim if result is some(Advice { move: :lunge(prey), is_guess: false }) {
    every cell in position.cloud.cells { cell == prey }
  }

  claim if result is some(Advice { move, is_guess: true }) {
    move != :call and position.cloud.cells.size > 1
  }

  // She never has the whale spend its last breath on a swim or a call.
  claim if result is some(Advice { move: :swim(_) | :call, .. }) { position.turns_left() >= 2 }

  // She never advises a call that could lose the school.
  claim if result is some(Advice { move: :call, .. }) { is_call_safe(position) }

  // She never passes up a sure catch, and never gives up while a lunge is allowed.
  claim every prey in position.cloud.cells {
    if can_lunge(position, prey) {
      result is some(advice)
        and (position.cloud.cells.size > 1 or advice == Advice { move: :lunge(prey) })
    }
  }

  stations = stations_from(position)
  strike = first_move_of_strike(position, stations)
  if position.cloud.is_sure() and strike is some(move) { return Advice { move } }
  if first_move_of_search(position, stations) is some(move) {
    is_last_chance = strike is not none and position.turns_left() <= last_turns
    if not is_last_chance or leaves_a_lunge(position, move) { return Advice { move } }
  }

  // If no safe call would help, or calling would leave her no lunge, she has to gamble.
  move = try strike
  Advice { move, is_guess: ends_in_guess(position, move) }
}

// Each move that she thinks ahead to uses up one of these.
spec fn moves_left(position: Position) -> Int {
  max(position.breath - position.turn, 0) + max(position.curtains_left, 0)
}

// Whether a move is allowed, and if it's a swim, leaves breath for another.
spec fn is_playable(position: Position, move: Move) -> Bool {
  position.refusal(move) is none and (move is not :swim(_) or position.breath - position.turn >= 2)
}

// Whether no school in the cloud would flee into the deep. It speaks only of a position that holds
// no curtain that has burst, as every Hunt's does.
spec fn is_call_safe(position: Position) -> Bool {
  sea = position.cloud.sea
  if every curtain in position.curtains { curtain.turns_left(position.turn) > 0 } {
    every cell in position.cloud.cells { not sea.deep.has(position.next_call().startle(sea, cell)) }
  } else {
    true
  }
}

// Whether a lunge is allowed. Every Hunt meets the first condition, which is that its position
// holds no curtain that has burst.
spec fn can_lunge(position: Position, prey: Cell) -> Bool {
  (every curtain in position.curtains { curtain.turns_left(position.turn) > 0 })
    and position.refusal(:lunge(prey)) is none
}

// Whether she'd go through with the gamble that this move begins. She may not, since the curtain
// that she blows for a lunge can also make a call safe somewhere else.
fn ends_in_guess(position: Position, move: Move) -> Bool {
  proved require is_playable(position, move) and move != :call
  decreases (moves_left(position), 0)

  if move is :lunge(_) { return true }
  advise(positions_after(position, move)[0]) is some(next) and next.is_guess
}

// Whether a search that begins with this move comes to a call after which, for some echo, a lunge
// is in reach. She plans afresh after each move, so this does too, and it goes on past a call that
// leaves no lunge, since a later one may corner the school.
fn leaves_a_lunge(position: Position, move: Move) -> Bool {
  proved require if move is :blow(_) {
    position.curtains_left > 0
  } else {
    position.turn < position.breath
  }

  decreases moves_left(position)

  var untried = positions_after(position, move)
  while untried.pop() is some(next) {
    stations = stations_from(next)
    if move == :call and first_move_of_strike(next, stations) is not none { return true }
    later = first_move_of_search(next, stations) else continue
    if leaves_a_lunge(next, later) { return true }
  }

  false
}

// How the hunt could go on after a move that she'd advise. A call has a position for each echo that
// could come back, and is taken to be safe.
fn positions_after(take position: Position, move: Move) -> List<Position> {
  claim every next in result {
    next.breath == old position.breath
      and next.turn == old position.turn + (if move is :blow(_) { 0 } else { 1 })
      and next.curtains_left == old position.curtains_left - (if move is :blow(_) { 1 } else { 0 })
  }

  match move {
    :lunge(_) => return []
    :blow(cell) => position.blow(cell)
    :swim(cell) => {
      position.whale = cell
      position.end_turn()
    }
    :call => return Echo.all.filter_map(echo => {
      var next = copy position
      answer = Answer { echo, has_dived: false }
      next.cloud.learn(:call(Sounding { call: position.next_call(), answer }))
      next.end_turn()
      if next.cloud.cells.is_empty() { none } else { next }
    })
  }

  [position]
}

// A cell to call or lunge from, and how to get there.
data Station { cell: Cell, swims: Int, first_swim: Move? }

// Whether the whale is at a station already, or is allowed to make its first swim.
spec fn is_open(position: Position, station: Station) -> Bool {
  match station.first_swim {
    some(move) => move is :swim(_) and is_playable(position, move)
    none => station.cell == position.whale and station.swims == 0
  }
}

// The stations that leave breath for a lunge, nearest first.
fn stations_from(position: Position) -> List<Station> {
  claim every station in result { is_open(position, station) }
  claim terminates
  claim result.first() == Station { cell: position.whale, swims: 0, first_swim: none }

  var stations: List<Station> = [Station { cell: position.whale, swims: 0, first_swim: none }]
  var seen = Set.of([position.whale]), next = 0
  while next < stations.size and stations[next].swims + 1 < position.turns_left() {
    decreases position.cloud.sea.water.count(it => not seen.has(it)) + stations.size - next
    invariant seen.has(position.whale) and every it in stations { is_open(position, it) }

    from = stations[next]
    next += 1
    prove is_open(position, from)
    spec most = stations.size + position.cloud.sea.water.count(it => not seen.has(it))
    for cell in from.cell.within(2) {
      invariant stations.size + position.cloud.sea.water.count(it => not seen.has(it)) <= most
      invariant seen.has(position.whale) and every it in stations { is_open(position, it) }

      if seen.has(cell) or not position.cloud.sea.is_in_reach(from.cell, cell) { continue }
      seen.add(cell)
      first_swim = from.first_swim else Move.swim(cell)
      stations.push(Station { cell, swims: from.swims + 1, first_swim })
    }
  }

  stations
}

// The same call on a later turn, by when some of its curtains may have burst.
fn on_turn(call: Call, turn: Int) -> Call {
  Call { ..call, curtains: call.curtains.filter(curtain => curtain.turns_left(turn) > 0) }
}

fn call_from(position: Position, station: Station) -> Call {
  claim result.whale == station.cell
  claim if station.swims == 0
      and every it in position.curtains { it.turns_left(position.turn) > 0 } {
    identical(result.curtains, position.curtains)
  }

  on_turn(Call { whale: station.cell, curtains: position.curtains }, position.turn + station.swims)
}

// Begins the quickest lunge at any cell of the cloud.
fn first_move_of_strike(position: Position, stations: [Station]) -> Move? {
  proved require every station in stations { is_open(position, station) }
  proved require stations.first() == Station { cell: position.whale, swims: 0, first_swim: none }
  claim if result is some(move) {
    is_playable(position, move) and move != :call and not position.cloud.cells.is_empty()
  }

  claim every cell in position.cloud.cells {
    if can_lunge(position, cell) {
      result is some(move) and (position.cloud.cells.size > 1 or move == :lunge(cell))
    }
  }

  sea = position.cloud.sea
  for tried, station in stations {
    invariant tried == 0 or every cell in position.cloud.cells { not can_lunge(position, cell) }

    for prey in position.cloud.cells {
      invariant every cell in position.cloud.cells {
        (tried == 0 and _rest.has(cell)) or not can_lunge(position, cell)
      }

      if not sea.is_in_reach(station.cell, prey) { continue }
      if call_from(position, station).corners(sea, prey) {
        prove if station.first_swim is none { position.refusal(:lunge(prey)) is none }
        return station.first_swim else Move.lunge(prey)
      }

      // A curtain that she had just blown there would have cornered it.
      prove if station.first_swim is none {
        not position.curtains.has(position.curtain_behind(prey))
      }

      if position.curtains_left > 0 { return station.first_swim else Move.blow(prey) }
    }
  }

  none
}

// How she uses curtains before a call. To herd, she blows at most one, wherever it helps most. To
// fence, she blows up to so many, each to keep some cell from the deep.
type Tactic = herd | fence(curtains: Int)

// Curtains are few, so she builds a fence only if she has to, and makes it as short as she can.
fn first_move_of_search(position: Position, stations: [Station]) -> Move? {
  proved require every station in stations { is_open(position, station) }
  claim if result is some(move) { is_playable(position, move) and move is not :lunge(_) }
  claim if result == :call { is_call_safe(position) and position.turns_left() >= 2 }

  if first_move_of_plan(position, stations, :herd) is some(move) { return move }
  for curtains in 1..=position.curtains_left {
    if first_move_of_plan(position, stations, :fence(curtains)) is some(move) { return move }
  }

  none
}

// Begins the most promising plan of this shape: swim to a station, blow any curtains that the
// tactic calls for, and call.
fn first_move_of_plan(position: Position, stations: [Station], tactic: Tactic) -> Move? {
  proved require every station in stations { is_open(position, station) }
  claim if result is some(move) { is_playable(position, move) and move is not :lunge(_) }
  claim if result == :call { is_call_safe(position) and position.turns_left() >= 2 }

  var best: Move? = none, fewest_turns = F64.infinity()
  for station in stations {
    has_breath_to_call_and_lunge = station.swims + 2 <= position.turns_left()
    if not has_breath_to_call_and_lunge or F64(station.swims + 1) >= fewest_turns { break }
    for (move, turns) in choices_at(position, station, tactic) {
      if F64(station.swims) + turns < fewest_turns {
        best = station.first_swim else move
        fewest_turns = F64(station.swims) + turns
      }
    }
  }

  best
}

// What she could do on reaching a station, each with the turns that she'd then expect to need.
fn choices_at(position: Position, station: Station, tactic: Tactic) -> List<(Move, F64)> {
  claim if station.cell == position.whale and station.swims == 0 {
    every choice in result {
      is_playable(position, choice.0) and choice.0 is not :lunge(_)
    }
  }

  spec is_unsafe =
    station.cell == position.whale and station.swims == 0 and not is_call_safe(position)
  claim every choice in result {
    if is_unsafe and choice.0 == :call { choice.1 == F64.infinity() }
  }

  (sea, cells) = (position.cloud.sea, position.cloud.cells)
  turn = position.turn + station.swims
  call = call_from(position, station)
  nets = match tactic {
    :herd => herding_nets(position.cloud, call, turn)
    :fence(curtains) => fences(position.cloud, call, turn, curtains)
  }

  var outlook = Outlook { steps: sea.swimming_steps(station.cell), curtains_left: 0 }
  var choices = List<(Move, F64)>()
  for net in nets {
    invariant every it in choices {
      if is_unsafe and it.0 == :call { it.1 == F64.infinity() }
    }

    if net.size > position.curtains_left { continue }
    outlook.curtains_left = position.curtains_left - net.size
    planned = netted(call, net)
    prove if is_unsafe and net.is_empty() { identical(planned, position.next_call()) }
    turns = outlook.after_calling(sea, planned, turn, cells, foresight)
    prove if is_unsafe and net.is_empty() { turns == F64.infinity() }
    move = if net.first() is some(curtain) { Move.blow(curtain.middle) } else { Move.call }
    choices.push((move, worth_of_a_curtain * F64(net.size) + turns))
  }

  choices
}

// The curtains that she'd blow just before a call, in order. There may be none.
type Net = List<Curtain>

fn netted(call: Call, net: [Curtain]) -> Call {
  Call { ..call, curtains: (copy call.curtains) + net }
}

// Whether she could blow this curtain just before a call on this turn.
fn can_blow(sea: Sea, call: Call, turn: Int, curtain: Curtain) -> Bool {
  (curtain.center, curtain.blown_on) == (call.whale, turn)
    and sea.water.has(curtain.middle)
    and call.whale.steps_to(curtain.middle) <= curtain_range
    and not call.curtains.has(curtain)
}

// The curtains that she could blow behind any of these cells.
fn curtains_behind(sea: Sea, call: Call, turn: Int, middles: [Cell]) -> List<Curtain> {
  middles
    .map(middle => Curtain { center: call.whale, middle, blown_on: turn })
    .filter(curtain => can_blow(sea, call, turn, curtain))
}

fn herding_nets(cloud: Cloud, call: Call, turn: Int) -> List<Net> {
  claim every net in result { net.is_empty() or can_blow(cloud.sea, call, turn, net[0]) }

  var nets: List<Net> = [[]]
  for curtain in curtains_behind(cloud.sea, call, turn, call.whale.within(curtain_range)) {
    if cloud.cells.any(cell => cell.steps_to(curtain.middle) <= 1) { nets.push([curtain]) }
  }

  nets
}

// The ways to make a call safe with at most this many curtains. One of them has to hold the first
// cell that would dive, so there are only a few to try.
fn fences(cloud: Cloud, call: Call, turn: Int, curtains: Int) -> List<Net> {
  claim every net in result { net.is_empty() or can_blow(cloud.sea, call, turn, net[0]) }

  (sea, cells) = (cloud.sea, cloud.cells.keys())
  diver = cells.first_where(cell => call.answer_from(sea, cell).has_dived) else return [[]]
  if curtains <= 0 { return [] }

  var nets = List<Net>()
  for curtain in curtains_behind(sea, call, turn, diver.within(curtain_spread)) {
    safer = netted(call, [curtain])
    if not safer.corners(sea, diver) { continue }
    for rest in fences(cloud, safer, turn, curtains - 1) { nets.push([curtain] + rest) }
  }

  nets
}

// How far each cell is from a station, and how many curtains she'd have left for the lunge.
data Outlook { steps: Map<Cell, Int>, curtains_left: Int }

// The turns that she expects to need if she calls now, and up to `calls` times in all. That's
// infinite for a call that might lose the school, or that would change nothing. She's cautious, and
// gives the worst echo as much weight as the average.
fn Outlook.after_calling(
  self,
  sea: Sea,
  call: Call,
  turn: Int,
  cells: Set<Cell>,
  calls: Int,
) -> F64 {
  claim every cell in cells {
    if sea.deep.has(call.startle(sea, cell)) { result == F64.infinity() }
  }

  // Most of a hint's work is in `startle`, so each cell is startled only once.
  var flights = List<(Echo, Cell)>()
  for cell in cells {
    refuge = call.startle(sea, cell)
    if sea.deep.has(refuge) { return F64.infinity() }
    flights.push((call.echo_from(cell), refuge))
  }

  var average = 0.0, worst = 0.0
  for echo in Echo.all {
    echoing = flights.filter(flight => flight.0 == echo)
    if echoing.is_empty() { continue }
    narrowed = Set.of(echoing.map(flight => flight.1))
    if narrowed == cells { return F64.infinity() }

    var turns = @guess(sea, narrowed)
    if calls > 1 {
      turns =
        min(turns, @after_calling(sea, on_turn(call, turn + 1), turn + 1, narrowed, calls - 1))
    }

    average += turns * F64(echoing.size) / F64(cells.size)
    worst = max(worst, turns)
  }

  1.0 + (average + worst) / 2.0
}

// A rough count of the turns that it takes to shrink this cloud to one cell, and to close in.
fn Outlook.guess(self, sea: Sea, cells: Set<Cell>) -> F64 {
  size = F64(cells.size)
  turns_to_halve_a_cloud * size.log2()
    + cells.map(cell => @turns_to_close_in(sea, cell)).sum() / size
}

fn Outlook.turns_to_close_in(self, sea: Sea, prey: Cell) -> F64 {
  steps = @steps.get(prey) else return F64.infinity()
  swims = F64(max(steps - 1, 0) / 2)
  if @curtains_left > 0 { return swims }

  is_by_the_shore = prey.neighbors().count(cell => sea.is_rock(cell)) >= 2
  swims + if is_by_the_shore { turns_to_pin_on_the_shore } else { turns_to_drive_ashore }
}
