// Draws the seas that the numbered ones are picked from. A draft may be unfair, or too easy.
//
// Careful: any change here, even to the order of two draws, changes which sea a number gives.
import random
import ./cell { Cell }
import ./sea { Sea }

// Where a sea may be, in reading order. It's as wide and as tall as The Outer Bank.
const frame = Cell(3, 5).within(8).filter(cell => margin_of(cell) >= 0)

// How many cells lie between this one and the frame's edge. It's negative outside the frame.
fn margin_of(cell: Cell) -> Int {
  half_cells_east = 2 * (Int(cell.column) - 3) + (cell.row - 5)
  min(5 - (Int(cell.row) - 5).abs(), (10 - half_cells_east.abs()).floor_div(2))
}

// One of the seas that this number could have had. It uses only whole numbers, and those calls of
// `random` that give the same results everywhere.
pub fn draft_sea(number: Int, draft: Int) -> Sea {
  var rng = random.stream(number, draft)
  basin = pools(edit rng)
  deep = drop_offs(edit rng, basin)
  rocks = islets(edit rng, basin)
  water = frame.filter(cell => basin.has(cell) and not rocks.has(cell))
  whale_start = pick(edit rng, water)
  haunts = shoals(edit rng, water.filter(cell => cell != whale_start))
  Sea { water: Set.of(water), deep: Set.of(deep), haunts: Set.of(haunts), whale_start }
}

// Every draft of a number gets the same curtains. Otherwise most seas would have four, since those
// drafts are the likeliest to be kept.
pub fn curtains_for(number: Int) -> Int {
  var rng = random.new(number)
  [1, 2, 2, 3, 3, 4, 4][rng.below(7)]
}

fn pick(edit rng: random.Rng, cells: [Cell]) -> Cell { cells[rng.below(cells.size)] }

// The cells just outside a basin, in reading order.
fn coast_of(basin: Set<Cell>) -> List<Cell> {
  frame.filter(cell => not basin.has(cell) and cell.neighbors().any(it => basin.has(it)))
}

// Round pools, each dug into the coast of those before it, make bays, headlands and straits. They
// keep off the frame's edge, to leave room for the deep.
fn pools(edit rng: random.Rng) -> Set<Cell> {
  least = 33 + rng.below(24)
  var basin = Set<Cell>(), center = pick(edit rng, frame.filter(cell => margin_of(cell) >= 2))
  loop {
    radius = if rng.below(4) == 0 { 2 } else { 1 }
    for cell in center.within(radius) {
      if margin_of(cell) >= 1 { basin.add(cell) }
    }

    if basin.size >= least { return basin }
    center = pick(edit rng, coast_of(basin).filter(cell => margin_of(cell) >= 1))
  }
}

// Up to three stretches of the coast fall away into the deep.
fn drop_offs(edit rng: random.Rng, basin: Set<Cell>) -> List<Cell> {
  coast = coast_of(basin)
  var near = Set<Cell>()
  for _ in 0..rng.below(4) {
    middle = pick(edit rng, coast)
    for cell in middle.within(1 + rng.below(3)) { near.add(cell) }
  }

  coast.filter(cell => near.has(cell))
}

// Up to three islets, of one cell or two. Each has water all round it, so none cuts the sea apart.
fn islets(edit rng: random.Rng, basin: Set<Cell>) -> List<Cell> {
  var rocks = List<Cell>()
  for _ in 0..rng.below(4) {
    open = frame.filter(cell => cell.within(1).all(it => basin.has(it) and not rocks.has(it)))
    if open.is_empty() { break }
    rock = pick(edit rng, open)
    rocks.extend([rock, pick(edit rng, open.filter(cell => cell.steps_to(rock) <= 1))])
  }

  rocks
}

// The opening cloud is the cells that are nearest to one or two spots.
fn shoals(edit rng: random.Rng, cells: [Cell]) -> List<Cell> {
  first = pick(edit rng, cells)
  second = if rng.below(3) == 0 { pick(edit rng, cells) } else { first }
  size = min(12 + rng.below(19), cells.size * 2 / 3)
  nearest =
    cells.sorted_by(cell => min(cell.squared_distance_to(first), cell.squared_distance_to(second)))

  cells.filter(cell => nearest[..size].has(cell))
}
