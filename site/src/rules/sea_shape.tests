// What every draft and every numbered sea has to be like.
import ./cell { Cell }
import ./levels { levels }
import ./sea { Sea }

// How many half cells from west to east, and how many rows, lie between the outermost cells.
fn extent(cells: [Cell]) -> (Int, Int) {
  (span(cells.map(cell => 2 * Int(cell.column) + cell.row)), span(cells.map(cell => Int(cell.row))))
}

fn span(numbers: [Int]) -> Int { (numbers.max() else 0) - (numbers.min() else 0) }

fn fits_in(cells: [Cell], bounds: [Cell]) -> Bool {
  extent(cells).0 <= extent(bounds).0 and extent(cells).1 <= extent(bounds).1
}

pub fn expect_well_formed(sea: Sea) {
  outer_bank = levels[8].sea
  expect fits_in(sea.cells(), outer_bank.cells())
  expect fits_in(sea.water.keys(), outer_bank.water.keys())
  expect Set.of(sea.swimming_steps(sea.whale_start).keys()) == sea.water
  expect sea.deep.all(cell => not sea.water.has(cell))
  expect 12 <= sea.haunts.size <= 30
  expect sea.haunts.all(cell => sea.water.has(cell) and cell != sea.whale_start)

  // A link's seed counts through the haunts in reading order, as on a level.
  expect sea.haunts.keys() == sea.haunts.keys().sorted_by(cell => (cell.row, cell.column))
}
