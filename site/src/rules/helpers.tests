// What the tests of the rules share, which is mostly random play.
import random
import ./cell { Cell }
import ./hunt { Hunt }
import ./level { Level }
import ./levels { levels }
import ./position { Move }
import ./sea { Sea }

pub fn random_move(edit rng: random.Rng, whale: Cell) -> Move {
  match rng.below(4) {
    0 => :swim(rng.choice(whale.within(2)) else whale)
    1 => :blow(rng.choice(whale.within(4)) else whale)
    else => :call
  }
}

pub fn is_sure_catch(hunt: Hunt) -> Bool {
  hunt.outcome == :caught and hunt.cloud_before_last_move().is_sure()
}

// A hunt that's still going on after some random moves. A move is skipped if it's refused, or if it
// would end the hunt.
pub fn wander(edit rng: random.Rng, level: Level, breath: Int, tries: Int) -> Hunt {
  school = level.sea.haunts.key_at(rng.below(level.sea.haunts.size))
  var hunt = Hunt(level.sea, school, breath, level.curtains)
  for _ in 0..tries {
    var next = copy hunt
    next.play(random_move(edit rng, hunt.position.whale)) catch _ { continue }
    if next.outcome is none { hunt = next }
  }

  hunt
}

// How many half cells from west to east, and how many rows, lie between the outermost cells.
fn extent(cells: [Cell]) -> (Int, Int) {
  (span(cells.map(cell => 2 * Int(cell.column) + cell.row)), span(cells.map(cell => Int(cell.row))))
}

fn span(numbers: [Int]) -> Int { (numbers.max() else 0) - (numbers.min() else 0) }

fn fits_in(cells: [Cell], bounds: [Cell]) -> Bool {
  extent(cells).0 <= extent(bounds).0 and extent(cells).1 <= extent(bounds).1
}

pub fn expect_well_formed(sea: Sea) {
  outer_bank = levels[8].sea
  expect fits_in(sea.cells(), outer_bank.cells())
  expect fits_in(sea.water.keys(), outer_bank.water.keys())
  expect Set.of(sea.swimming_steps(sea.whale_start).keys()) == sea.water
  expect sea.deep.all(cell => not sea.water.has(cell))
  expect 12 <= sea.haunts.size <= 30
  expect sea.haunts.all(cell => sea.water.has(cell) and cell != sea.whale_start)

  // A link's seed counts through the haunts in reading order, as on a level.
  expect sea.haunts.keys() == sea.haunts.keys().sorted_by(cell => (cell.row, cell.column))
}
