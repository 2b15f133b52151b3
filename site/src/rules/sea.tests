const reef = Sea.from_map("""
  W # o ~
   . . o
  """)

test "a map is read cell by cell" {
  expect reef.whale_start == Cell(0, 0)
  expect reef.haunts.keys() == [Cell(2, 0), Cell(2, 1)]
  expect reef.deep.keys() == [Cell(3, 0)]
  expect reef.water.size == 5
  expect reef.is_rock(Cell(1, 0)) and reef.is_rock(Cell(0, -1))
  expect not reef.is_rock(Cell(3, 0))
}

test "the whale goes round a rock, and stays out of the deep" {
  steps = reef.swimming_steps(Cell(0, 0))
  expect steps.get(Cell(2, 0)) == 3
  expect steps.get(Cell(3, 0)) is none
}

test "a cell is in reach just when it's two steps' swim or less" {
  for from in reef.water {
    steps = reef.swimming_steps(from)
    for to in from.within(4) {
      expect reef.is_in_reach(from, to) == (steps.get(to) is some(0..=2))
    }
  }
}

test "in open water, the cells in reach are those within `swim_reach`" {
  whale_start = Cell(0, 0)
  open = Sea { water: Set.of(whale_start.within(4)), deep: Set(), haunts: Set(), whale_start }
  expect open.water.filter(cell => open.is_in_reach(whale_start, cell)).keys()
    == whale_start.within(swim_reach)
}
