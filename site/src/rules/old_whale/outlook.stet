// How many turns the old whale expects a hunt to take, which is how she compares her plans.
import ../call { Call, Echo }
import ../cell { Cell }
import ../sea { Sea, swim_reach }
import ./stations { on_turn }

// Her rules of thumb are all in turns.
const turns_to_halve_a_cloud = 1.2
const turns_to_pin_on_the_shore = 1.0
const turns_to_drive_ashore = 3.0

// How far each cell is from a station, and how many curtains she'd have left for the lunge.
internal data Outlook { steps: Map<Cell, Int>, curtains_left: Int }

// The turns that she expects to need if she calls now, and up to `calls` times in all. That's
// infinite for a call that might lose the school, or that would change nothing. She's cautious, and
// gives the worst echo as much weight as the average.
internal fn Outlook.after_calling(
  self,
  sea: Sea,
  call: Call,
  turn: Int,
  cells: Set<Cell>,
  calls: Int,
) -> F64 {
  claim every cell in cells {
    if sea.deep.has(call.startle(sea, cell)) { result == F64.infinity() }
  }

  // Most of a hint's work is in `startle`, so each cell is startled only once.
  var flights = List<(Echo, Cell)>()
  for cell in cells {
    refuge = call.startle(sea, cell)
    if sea.deep.has(refuge) { return F64.infinity() }
    flights.push((call.echo_from(cell), refuge))
  }

  var average = 0.0, worst = 0.0
  for echo in Echo.all {
    echoing = flights.filter(flight => flight.0 == echo)
    if echoing.is_empty() { continue }
    narrowed = Set.of(echoing.map(flight => flight.1))
    if narrowed == cells { return F64.infinity() }

    var turns = @estimate(sea, narrowed)
    if calls > 1 {
      turns =
        min(turns, @after_calling(sea, on_turn(call, turn + 1), turn + 1, narrowed, calls - 1))
    }

    average += turns * F64(echoing.size) / F64(cells.size)
    worst = max(worst, turns)
  }

  1.0 + (average + worst) / 2.0
}

// A rough count of the turns that it takes to shrink this cloud to one cell, and to close in.
fn Outlook.estimate(self, sea: Sea, cells: Set<Cell>) -> F64 {
  size = F64(cells.size)
  turns_to_halve_a_cloud * size.log2()
    + cells.map(cell => @turns_to_close_in(sea, cell)).sum() / size
}

fn Outlook.turns_to_close_in(self, sea: Sea, prey: Cell) -> F64 {
  steps = @steps.get(prey) else return F64.infinity()

  // The lunge itself covers the last stretch.
  swims = F64(max(steps - 1, 0) / swim_reach)
  if @curtains_left > 0 { return swims }

  is_by_the_shore = prey.neighbors().count(cell => sea.is_rock(cell)) >= 2
  swims + if is_by_the_shore { turns_to_pin_on_the_shore } else { turns_to_drive_ashore }
}
