expect Cell(0, 0).steps_to(Cell(2, 1)) == 3
expect Cell(0, 0).steps_to(Cell(2, -1)) == 2
expect Cell(4, 4).squared_distance_to(Cell(6, 4)) == 4
expect Cell(4, 4).squared_distance_to(Cell(5, 5)) == 3
expect [0, 1, 2, 3].map(steps => Cell(5, -2).within(steps).size) == [1, 7, 19, 37]

test "a cell's neighbors go clockwise from north" {
  expect Cell(3, 3).neighbors()
    == [Cell(4, 2), Cell(4, 3), Cell(3, 4), Cell(2, 4), Cell(2, 3), Cell(3, 2)]
}
