import random
import ../cell { Cell }
import ../hunt { Hunt }
import ../level { Level }
import ../levels { levels }
import ../random_play { random_move, wander }
import ../sea { Sea }
import ../seas { numbered_sea }
import ../stars { stars_for }
import ./following { follow_adviser, follow_hints, follow_hints_in_all, is_sure_catch }

// Her moves, when the school begins in the map's first haunt.
fn her_moves(map: Str, breath: Int, curtains: Int) -> List<Move> {
  sea = Sea.from_map(map)
  var hunt = Hunt(sea, sea.haunts.key_at(0), breath, curtains)
  follow_hints(edit hunt).map(advice => advice.move)
}

test "she closes in on a school that she's sure of" {
  expect her_moves("W . . . o", 9, 1) == [:swim(Cell(2, 0)), :lunge(Cell(4, 0))]
}

test "she blows a curtain if the school has a way out" {
  expect her_moves("W . o .", 9, 1) == [:blow(Cell(2, 0)), :lunge(Cell(2, 0))]
}

test "with no curtain, she drives it against the rock" {
  expect her_moves(". W o .", 2, 0) == [:call, :lunge(Cell(3, 0))]
}

test "she fences off the deep before she calls" {
  expect her_moves("W . o o o ~", 9, 2)[..2] is [:blow(_), :call]
}

test "with the deep on both sides, she fences off each" {
  expect her_moves("~ o . W . . o ~", 9, 2)[..3] == [:blow(Cell(1, 0)), :blow(Cell(6, 0)), :call]
}

test "on her last breath she gambles, if she can reach anything" {
  expect her_moves("W o o", 1, 0) == [:lunge(Cell(2, 0))]
  expect her_moves("W . . o o", 1, 0).is_empty()
}

// Where each of these moves leads, leaving out those that are refused.
fn after_each(hunt: Hunt, moves: [Move]) -> List<Hunt> {
  moves.filter_map(move => {
    var next = copy hunt
    next.play(move) catch _ { return none }
    next
  })
}

fn risk(hunt: Hunt) -> Int { hunt.position.cloud.count_diving(hunt.position.next_call()) }

// Whether a plain player could make a call from here that's safe and changes the cloud. While it's
// risky, they blow whichever curtain saves the most cells.
fn can_call_here(hunt: Hunt) -> Bool {
  if risk(hunt) == 0 {
    return after_each(hunt, [:call])[0].position.cloud.cells != hunt.position.cloud.cells
  }

  fenced = after_each(hunt, hunt.position.cloud.sea.water.map(cell => Move.blow(cell)))
  fenced.min_by(risk) is some(best) and risk(best) < risk(hunt) and can_call_here(best)
}

// Whether they could swim straight to some cell and do that, with breath left for a lunge.
fn can_call_somewhere(hunt: Hunt) -> Bool {
  var waiting = Deque<Hunt>(), seen = Set<Cell>()
  waiting.push_back(hunt)
  while waiting.pop_front() is some(here) {
    whale = here.position.whale
    if seen.has(whale) or here.position.turns_left() < 2 { continue }
    if can_call_here(here) { return true }
    seen.add(whale)
    swims = whale.within(2).filter(cell => not seen.has(cell)).map(cell => Move.swim(cell))
    for next in after_each(here, swims) { waiting.push_back(next) }
  }

  false
}

test "she neither gambles nor gives up while a safe call could still be made" (seed: u32) {
  set_time_limit(300s)
  var rng = random.new(seed)
  for level in levels.filter(level => not level.sea.deep.is_empty()) {
    start = wander(edit rng, level, breath: level.breath(), tries: 1 + rng.below(5))
    var hunt = copy start
    has_called = follow_hints(edit hunt, last_move: :call).any(advice => advice.move == :call)
    expect has_called or is_sure_catch(hunt) or not can_call_somewhere(start)
  }
}

fn is_early_plan_to_call(position: Position) -> Bool {
  position.turns_left() > 5 and move_toward_call(position, stations_from(position)) is not none
}

test "her advice is called a guess just when it leads straight to a gamble" (seed: u32) {
  set_time_limit(300s)
  var rng = random.new(seed)
  for level in levels {
    // She gambles most when she's short of breath.
    var hunt = wander(edit rng, level, breath: 1 + rng.below(8), tries: rng.below(8))
    taken = follow_hints(edit hunt, last_move: :call)
    has_gambled =
      hunt.outcome is some(:caught | :missed) and hunt.cloud_before_last_move().cells.size > 1

    // Before the last five turns, she may set out for a call that she later gives up for a gamble.
    story = hunt.story() else []
    asked = story[max(story.size - 1 - taken.size, 0)..max(story.size - 1, 0)]
    last_early_plan = asked.find_last_where(step => is_early_plan_to_call(step.position)) else -1
    for i, advice in taken {
      expect advice.is_guess == (has_gambled and i > last_early_plan)
    }
  }
}

test "it's no guess if the curtain for a lunge turns out to allow a safe call" {
  narrows = levels[4]
  var hunt = narrows.begin(narrows.sea.haunts.key_at(0))
  for move in [Move.swim(Cell(3, 3)), :call, :call] { hunt.play(move) }

  // The two cells are at opposite ends, too far apart to fence from one place.
  expect not can_call_somewhere(hunt)
  expect follow_hints(edit hunt, last_move: :call).all(advice => not advice.is_guess)
  expect hunt.outcome is none and hunt.position.cloud.is_sure()
}

// A level's hunt after these moves. The seed counts through the haunts, as a link's does.
fn hunt_after(number: Int, seed: Int, moves: [Move]) -> Hunt {
  level = levels[number - 1]
  var hunt = level.begin(level.sea.haunts.key_at(seed % level.sea.haunts.size))
  for move in moves { hunt.play(move) }
  hunt
}

fn calls(count: Int) -> List<Move> { List.filled(count, Move.call) }

test "late in the Skerries, she swims over and gambles on one of the last two cells" {
  var first = hunt_after(7, 6, calls(13)), second = hunt_after(7, 15, calls(13))
  expect first.position.cloud.cells == Set.of([Cell(5, 5), Cell(6, 3)])

  taken = follow_hints(edit first)
  expect follow_hints(edit second) == taken
  expect taken.all(advice => advice.is_guess)
  expect taken.last()?.move is some(:lunge(_)) and first.position.turn == 17
  expect [first, second].map(hunt => stars_for(hunt, 12, has_had_hint: true)).sorted() == [0, 1]
}

test "with two turns left in the Cove, she swims and lunges, since a call would leave no lunge" {
  var hunt = hunt_after(1, 0, calls(11) + [Move.swim(Cell(-1, 2))])
  expect hunt.position.cloud.cells.size == 4

  taken = follow_hints(edit hunt)
  expect taken.size == 2 and taken.all(advice => advice.is_guess)
  expect taken[0].move is :swim(cell) and [Cell(0, 3), Cell(1, 1), Cell(1, 2)].has(cell)
  expect taken[1].move is :lunge(_)
}

test "she passes over a late gamble if there's still breath to be sure" {
  var hunt = hunt_after(1, each(1, 7), calls(10))
  expect hunt.position.cloud.cells == Set.of([Cell(3, 0), Cell(3, 3)])
  expect hunt.position.turns_left() == 4
  expect follow_hints(edit hunt).all(advice => not advice.is_guess)
  expect is_sure_catch(hunt)
}

// Some hunts that have had the same random moves and still look alike, with so many turns left.
// There's one for each school that the player might be after.
fn late_hunts(edit rng: random.Rng, level: Level, turns_left: Int) -> List<Hunt> {
  breath = turns_left + rng.below(8)
  var hunts = level.sea.haunts.map(haunt => Hunt(level.sea, haunt, breath, level.curtains))
  while hunts[0].position.turns_left() > turns_left {
    move = random_move(edit rng, hunts[0].position.whale)
    going_on = hunts.flat_map(hunt => after_each(hunt, [move])).filter(it => it.outcome is none)
    if rng.choice(going_on) is some(real) {
      hunts = going_on.filter(hunt => hunt.position == real.position)
    }
  }

  hunts
}

// Whether swims, and then perhaps a curtain, can bring the whale to a lunge that's allowed.
fn can_reach_lunge(hunt: Hunt) -> Bool {
  cells = hunt.position.cloud.cells.keys()
  var waiting = Deque<Hunt>(), seen = Set.of([hunt.position.whale])
  waiting.push_back(hunt)
  while waiting.pop_front() is some(here) {
    ready = [here] + after_each(here, cells.map(cell => Move.blow(cell)))
    if ready.any(it => cells.any(cell => it.position.refusal(:lunge(cell)) is none)) { return true }
    swims = here.position.whale.within(2).filter(it => not seen.has(it)).map(it => Move.swim(it))
    for next in after_each(here, swims).filter(it => it.outcome is none) {
      seen.add(next.position.whale)
      waiting.push_back(next)
    }
  }

  false
}

test "in the last five turns, her hints catch some school if a lunge can be reached" (seed: u32) {
  set_time_limit(300s)
  var rng = random.new(seed)
  for level in levels {
    var hunts = late_hunts(edit rng, level, turns_left: 1 + rng.below(5))
    if not can_reach_lunge(hunts[0]) { continue }
    _ = follow_hints_in_all(edit hunts)
    expect hunts.any(hunt => hunt.outcome == :caught)
  }
}

// What she'd advise if she put off every gamble for as long as a safe call could change the cloud.
fn patient_move(position: Position) -> Move? {
  stations = stations_from(position)
  toward_lunge = move_toward_lunge(position, stations)
  if position.cloud.is_sure() and toward_lunge is not none { return toward_lunge }
  if move_toward_call(position, stations) is some(move) { move } else { toward_lunge }
}

test "she never gambles away a school that more calls would have caught for sure" (seed: u32) {
  set_time_limit(300s)
  var rng = random.new(seed)
  for level in levels {
    var hers = late_hunts(edit rng, level, turns_left: 2 + rng.below(5)), patient = copy hers
    _ = follow_hints_in_all(edit hers)
    _ = follow_adviser(edit patient, it => Advice { move: try patient_move(it) })
    for i in 0..hers.size {
      expect is_sure_catch(hers[i]) or not is_sure_catch(patient[i])
    }
  }
}

test "with six turns left or more, she still puts a safe call before a gamble" (seed: u32) {
  set_time_limit(300s)
  var rng = random.new(seed)
  for level in levels {
    position = copy late_hunts(edit rng, level, turns_left: 6 + rng.below(2))[0].position
    expect advise(position)?.move == patient_move(position)
  }
}

test "with six turns left, a swim toward a gamble that she'll go through with is a guess" {
  // The curtain for this lunge allows a safe call, but too late for a lunge after it.
  var hunt = Hunt(levels[4].sea, Cell(3, 1), breath: 10, curtains: 4)
  for move in [Move.swim(Cell(3, 3))] + calls(3) { hunt.play(move) }
  expect follow_hints(edit hunt).all(advice => advice.is_guess)
  expect hunt.outcome == :caught and not is_sure_catch(hunt)
}

// The levels, and the numbered seas whose hints were the costliest in a search of them all.
const measured = levels + [147, 166, 637, 902].map(number => numbered_sea(number))

// site/test/hint_work.sh measures the work that this takes. Seed 0 asks at the start of the level.
fn asks_for_hint(index: Int, seed: Int) {
  var rng = random.new(seed)
  level = measured[index]
  _ = advise(wander(edit rng, level, breath: level.breath(), tries: seed % 12).position)
}

// It measures this too. With five turns left she thinks furthest ahead, and a whale that has only
// swum, here to any cell, has the largest cloud to think about.
fn asks_for_late_hint(index: Int, cell: Int) {
  level = measured[index]
  start = level.begin(level.sea.haunts.key_at(0)).position
  whale = level.sea.water.key_at(cell % level.sea.water.size)
  _ = advise(Position { ..start, whale, turn: start.breath - 5 })
}
