import fnv
import ./cell { Cell }
import ./hunt { Hunt }
import ./listing { last_sea }
import ./old_whale/following { is_sure_catch }
import ./old_whale/old_whale { Advice }
import ./sea { Sea }
import ./sea_shape { expect_well_formed }
import ./stars

test "every sea keeps to the limits on its water, cloud, curtains and par" {
  set_time_limit(120s)
  hundreds = each(0..100)
  for number in max(hundreds * 100, 1)..hundreds * 100 + 100 {
    level = numbered_sea(number)
    expect_well_formed(level.sea)
    expect 30 <= level.sea.water.size <= 61
    expect 1 <= level.curtains <= 4 and 7 <= level.par <= 12
    expect level.name == "Sea {number}" and level.breath() == level.par + 5
  }
}

fn spelled(cells: [Cell]) -> Text { cells.map(cell => "{cell.column},{cell.row}").join(" ") }

// The order of the cells counts, since it decides a link's school and the old whale's ties.
fn description(level: Level) -> Text {
  sea = level.sea
  parts = [sea.water.keys(), sea.deep.keys(), sea.haunts.keys(), [sea.whale_start]]
  "{parts.map(cells => spelled(cells)).join("/")}/{level.curtains}/{level.par}\n"
}

// Players have stars and links for these seas. If this fails, mend the code and not the hash.
test "a number gives the sea that it always has" {
  set_time_limit(300s)
  everything = List.filled_by(last_sea, index => description(numbered_sea(index + 1))).join("")
  expect fnv.hash_64(everything.bytes) == 6789168811290006659
}

// The water, moved so that its first cell is at (0,0).
fn shape_of(sea: Sea) -> Set<Cell> {
  first = sea.water.key_at(0)
  Set.of(sea.water.map(cell => Cell(cell.column - first.column, cell.row - first.row)))
}

fn has_islet(sea: Sea) -> Bool {
  sea.water.any(cell => {
    rock = cell.toward(:east)
    sea.is_rock(rock) and rock.neighbors().all(it => sea.water.has(it))
  })
}

test "the first year's seas all have different water, and vary in every other way" {
  set_time_limit(120s)
  year = List.filled_by(365, index => numbered_sea(index + 1))
  expect Set.of(year.map(level => spelled(shape_of(level.sea).keys()))).size == 365
  expect 50 <= year.count(level => has_islet(level.sea)) <= 315
  expect 10 <= year.count(level => level.sea.deep.is_empty()) <= 100
  expect Set.of(year.map(level => level.sea.whale_start)).size >= 60
  expect Set.of(year.map(level => level.sea.haunts.size)).size == 19
  expect Set.of(year.map(level => level.curtains)).size == 4
  expect Set.of(year.map(level => level.par)).size == 6
}

// One school's hunt, and the hints that led it. It shares nothing with the survey, on purpose.
fn hunt_by_hints(level: Level, school: Cell) -> (Hunt, List<Advice>) {
  var hunt = level.begin(school), hints = List<Advice>()
  while hunt.outcome is none and old_whale.advise(hunt.position) is some(advice) {
    hunt.play(advice.move)
    hints.push(advice)
  }

  (hunt, hints)
}

fn expect_fair_only_with_curtains(level: Level) {
  var longest = 0, won_without_curtains = 0
  for school in level.sea.haunts {
    (hunt, hints) = hunt_by_hints(level, school)
    expect not hints.any(advice => advice.is_guess)
    expect stars.stars_for(hunt, level.par, has_had_hint: true) == 2
    longest = max(longest, hunt.position.turn)

    (bare, _) = hunt_by_hints(Level { ..level, curtains: 0 }, school)
    if is_sure_catch(bare) and bare.position.turn <= level.par { won_without_curtains += 1 }
  }

  expect longest == level.par
  expect 2 * won_without_curtains <= level.sea.haunts.size
}

test "in seas 1, 60 and 9999, the hints win for sure within par, and need the curtains" {
  set_time_limit(120s)
  expect_fair_only_with_curtains(numbered_sea(each(1, 60, 9999)))
}

// slow/every_sea.stet tries them all.
test "the same is true of every 250th sea" {
  set_time_limit(120s)
  expect_fair_only_with_curtains(numbered_sea(250 * each(1..40)))
}
