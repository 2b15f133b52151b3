const channel = Sea.from_map("W o o o o o o ~")
const from_the_end = Call { whale: Cell(0, 0), curtains: [] }

fn after(echo: Echo, has_dived: Bool) -> List<Cell> {
  var cloud = Cloud(channel)
  cloud.learn(:call(Sounding { call: from_the_end, answer: Answer { echo, has_dived } }))
  cloud.cells.keys()
}

expect after(:near, false) == [Cell(2, 0), Cell(3, 0)]

test "whether the school dived is a clue too" {
  expect after(:far, false) == [Cell(6, 0)]
  expect after(:far, true) == [Cell(7, 0)]
}

test "a call's outcomes can be counted beforehand" {
  cloud = Cloud(channel)
  call = Call { whale: Cell(1, 0), curtains: [] }
  expect Echo.all.map(echo => cloud.count_echoing(call, echo)) == [3, 2, 1]
  expect cloud.count_diving(call) == 1
}
