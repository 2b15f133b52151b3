const whale = Cell(0, 0)
const plain_call = Call { whale, curtains: [] }

fn sea_with_rocks(rocks: [Cell]) -> Sea {
  water = Set.of(whale.within(7).filter(cell => not rocks.has(cell)))
  Sea { water, deep: Set(), haunts: Set(), whale_start: whale }
}

const open_sea = sea_with_rocks([])

test "an echo is near up to two steps, and middling up to four" {
  echoes = [0, 1, 2, 3, 4, 5, 6].map(steps => plain_call.echo_from(Cell(0, steps)))
  expect echoes == [:near, :near, :near, :middling, :middling, :far, :far]
}

test "herring flee most directly away" {
  expect plain_call.startle(open_sea, Cell(2, 0)) == Cell(3, 0)
  expect plain_call.startle(open_sea, Cell(1, 2)) == Cell(1, 3)
  expect plain_call.startle(open_sea, Cell(-3, 1)) == Cell(-4, 1)
}

test "a tie goes to the first way clockwise from north" {
  expect plain_call.startle(open_sea, Cell(1, 1)) == Cell(1, 1).toward(:east)
  expect plain_call.startle(open_sea, Cell(1, -2)) == Cell(1, -2).toward(:northeast)
  expect plain_call.startle(open_sea, whale) == whale.toward(:northeast)
}

test "herring veer round rocks, until there's no way out" {
  expect plain_call.startle(sea_with_rocks([Cell(3, 0)]), Cell(2, 0)) == Cell(3, -1)
  expect plain_call.startle(sea_with_rocks([Cell(3, 0), Cell(3, -1)]), Cell(2, 0)) == Cell(2, 1)
  expect plain_call.corners(sea_with_rocks([Cell(3, 0), Cell(3, -1), Cell(2, 1)]), Cell(2, 0))
}

test "a curtain gathers two cells of a cloud into one" {
  call = Call { whale, curtains: [Curtain { center: whale, middle: Cell(4, 0), blown_on: 0 }] }
  cloud = Set.of([Cell(2, 0), Cell(3, 0), Cell(4, 0), Cell(5, 0)])
  middling = Answer { echo: :middling, has_dived: false }
  expect plain_call.narrow(open_sea, cloud, middling).keys() == [Cell(4, 0), Cell(5, 0)]
  expect call.narrow(open_sea, cloud, middling).keys() == [Cell(4, 0)]
}
