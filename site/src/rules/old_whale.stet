// The old whale gives hints, and sets each level's par. She sees only what the player sees. She
// plays well, but she looks only a little way ahead, so she can be beaten.
import ./call { Answer, Call, Echo }
import ./cell { Cell }
import ./curtain { Curtain, curtain_range }
import ./position { Move, Position }
import ./sea { Sea }

// Her rules of thumb are all in turns.
const turns_to_halve_a_cloud = 1.2
const worth_of_a_curtain = 0.4
const turns_to_pin_on_the_shore = 1.0
const turns_to_drive_ashore = 3.0

// How many calls in a row she thinks through.
const foresight = 2

// Her next move, or none if she sees no way to catch the school.
pub fn advise(position: Position) -> Move? {
  stations = stations_from(position)
  strike = first_move_of_strike(position, stations)
  if position.cloud.is_sure() and strike is not none { return strike }

  // If no safe call would help, all that's left is to gamble.
  first_move_of_search(position, stations) else strike
}

// A cell to call or lunge from, and how to get there.
data Station { cell: Cell, swims: Int, first_swim: Move? }

// The stations that leave breath for a lunge, nearest first.
fn stations_from(position: Position) -> List<Station> {
  var stations: List<Station> = [Station { cell: position.whale, swims: 0, first_swim: none }]
  var seen = Set.of([position.whale]), next = 0
  while next < stations.size and stations[next].swims + 1 < position.turns_left() {
    from = stations[next]
    next += 1
    for cell in from.cell.within(2) {
      if seen.has(cell) or not position.cloud.sea.is_in_reach(from.cell, cell) { continue }
      seen.add(cell)
      first_swim = from.first_swim else Move.swim(cell)
      stations.push(Station { cell, swims: from.swims + 1, first_swim })
    }
  }

  stations
}

// The same call on a later turn, by when some of its curtains may have burst.
fn on_turn(call: Call, turn: Int) -> Call {
  Call { ..call, curtains: call.curtains.filter(curtain => curtain.turns_left(turn) > 0) }
}

fn call_from(position: Position, station: Station) -> Call {
  on_turn(Call { whale: station.cell, curtains: position.curtains }, position.turn + station.swims)
}

// Begins the quickest lunge at any cell of the cloud.
fn first_move_of_strike(position: Position, stations: [Station]) -> Move? {
  sea = position.cloud.sea
  for station in stations {
    for prey in position.cloud.cells {
      if not sea.is_in_reach(station.cell, prey) { continue }
      if call_from(position, station).corners(sea, prey) {
        return station.first_swim else Move.lunge(prey)
      }

      if position.curtains_left > 0 { return station.first_swim else Move.blow(prey) }
    }
  }

  none
}

// Begins the most promising plan of this shape: swim to a station, perhaps blow a curtain, and
// call.
fn first_move_of_search(position: Position, stations: [Station]) -> Move? {
  var best: Move? = none, fewest_turns = F64.infinity()
  for station in stations {
    has_breath_to_call_and_lunge = station.swims + 2 <= position.turns_left()
    if not has_breath_to_call_and_lunge or F64(station.swims + 1) >= fewest_turns { break }
    for (move, turns) in choices_at(position, station) {
      if F64(station.swims) + turns < fewest_turns {
        best = station.first_swim else move
        fewest_turns = F64(station.swims) + turns
      }
    }
  }

  best
}

// What she could do on reaching a station, each with the turns that she'd then expect to need.
fn choices_at(position: Position, station: Station) -> List<(Move, F64)> {
  (sea, cells) = (position.cloud.sea, position.cloud.cells)
  turn = position.turn + station.swims
  call = call_from(position, station)
  var outlook = Outlook {
    steps: sea.swimming_steps(station.cell),
    curtains_left: position.curtains_left,
  }

  var choices: List<(Move, F64)> = [
    (:call, outlook.after_calling(sea, call, turn, cells, foresight)),
  ]
  if outlook.curtains_left == 0 { return choices }

  outlook.curtains_left -= 1
  for middle in station.cell.within(curtain_range) {
    if not sea.water.has(middle) or not cells.any(cell => cell.steps_to(middle) <= 1) { continue }
    curtain = Curtain { center: station.cell, middle, blown_on: turn }
    penned = Call { ..call, curtains: (copy call.curtains) + [curtain] }
    turns = outlook.after_calling(sea, penned, turn, cells, foresight)
    choices.push((:blow(middle), worth_of_a_curtain + turns))
  }

  choices
}

// How far each cell is from a station, and how many curtains she'd have left for the lunge.
data Outlook { steps: Map<Cell, Int>, curtains_left: Int }

// The turns that she expects to need if she calls now, and up to `calls` times in all. That's
// infinite for a call that might lose the school, or that would change nothing. She's cautious, and
// gives the worst echo as much weight as the average.
fn Outlook.after_calling(
  self,
  sea: Sea,
  call: Call,
  turn: Int,
  cells: Set<Cell>,
  calls: Int,
) -> F64 {
  if cells.any(cell => call.answer_from(sea, cell).has_dived) { return F64.infinity() }

  var average = 0.0, worst = 0.0
  for echo in Echo.all {
    echoing = cells.filter(cell => call.echo_from(cell) == echo)
    if echoing.is_empty() { continue }
    narrowed = call.narrow(sea, echoing, Answer { echo, has_dived: false })
    if narrowed == cells { return F64.infinity() }

    var turns = @guess(sea, narrowed)
    if calls > 1 {
      turns =
        min(turns, @after_calling(sea, on_turn(call, turn + 1), turn + 1, narrowed, calls - 1))
    }

    average += turns * F64(echoing.size) / F64(cells.size)
    worst = max(worst, turns)
  }

  1.0 + (average + worst) / 2.0
}

// A rough count of the turns that it takes to shrink this cloud to one cell, and to close in.
fn Outlook.guess(self, sea: Sea, cells: Set<Cell>) -> F64 {
  size = F64(cells.size)
  turns_to_halve_a_cloud * size.log2()
    + cells.map(cell => @turns_to_close_in(sea, cell)).sum() / size
}

fn Outlook.turns_to_close_in(self, sea: Sea, prey: Cell) -> F64 {
  steps = @steps.get(prey) else return F64.infinity()
  swims = F64(max(steps - 1, 0) / 2)
  if @curtains_left > 0 { return swims }

  is_by_the_shore = prey.neighbors().count(cell => sea.is_rock(cell)) >= 2
  swims + if is_by_the_shore { turns_to_pin_on_the_shore } else { turns_to_drive_ashore }
}
