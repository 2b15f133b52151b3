// The grid of hexagons that a hunt is played on.
import json { Json }

// `row` counts southward. `column` counts eastward, from a line that leans half a cell to the east
// with each row, so that a step in one direction changes both numbers in the same way everywhere.
// The numbers are narrow so that the distance between any two cells fits in an Int.
pub data Cell { column: i16, row: i16 }
Cell is Json

pub fn Cell.new(column: Int, row: Int) -> Cell { Cell { column: i16(column), row: i16(row) } }

// These go clockwise from north, which is the order in which the herring break a tie.
pub table Direction | columns: Int | rows: Int {
  northeast         | 1            | -1
  east              | 1            | 0
  southeast         | 0            | 1
  southwest         | -1           | 1
  west              | -1           | 0
  northwest         | 0            | -1
}

pub fn Cell.toward(self, direction: Direction) -> Cell {
  Cell(direction.columns + @column, direction.rows + @row)
}

pub fn Cell.neighbors(self) -> [Cell; 6] {
  claim every cell: Cell { result.has(cell) == (@steps_to(cell) == 1) }

  // `steps_to` counts the shortest walk: no step gains more than one, and some step gains one.
  claim every goal: Cell {
    every next in result { next.steps_to(goal) >= @steps_to(goal) - 1 }
      and (goal == self or any next in result { next.steps_to(goal) == @steps_to(goal) - 1 })
  }

  // They go clockwise from north.
  claim every i in 0..6 {
    result[i].column - @column == [1, 1, 0, -1, -1, 0][i]
      and result[i].row - @row == [-1, 0, 1, 1, 0, -1][i]
  }

  [
    @toward(:northeast), @toward(:east), @toward(:southeast),
    @toward(:southwest), @toward(:west), @toward(:northwest),
  ]
}

// How many steps apart two cells are, whatever lies between them.
pub fn Cell.steps_to(self, other: Cell) -> Int {
  claim result >= 0 and (result == 0) == (self == other)

  (columns, rows) = (Int(other.column) - @column, Int(other.row) - @row)
  max(max(columns.abs(), rows.abs()), (columns + rows).abs())
}

// The square of the straight line between two cells' centers, which is always a whole number.
pub fn Cell.squared_distance_to(self, other: Cell) -> Int {
  // Rows are √3 half cells apart, and each lies half a cell east of the last.
  spec south = other.row - @row
  spec half_cells_east = 2 * (other.column - @column) + south
  claim 4 * result == half_cells_east * half_cells_east + 3 * south * south

  (columns, rows) = (Int(other.column) - @column, Int(other.row) - @row)
  columns * columns + columns * rows + rows * rows
}

// This cell, and all that are no more than `steps` from it.
pub fn Cell.within(self, steps: Int) -> List<Cell> {
  claim every cell: Cell { result.has(cell) == (@steps_to(cell) <= steps) }

  var cells = List<Cell>()
  for row in Int(@row) - steps..=Int(@row) + steps {
    // The rows to the north are done.
    invariant every it: Cell { cells.has(it) == (@steps_to(it) <= steps and it.row < row) }

    for column in Int(@column) - steps..=Int(@column) + steps {
      invariant every it: Cell {
        cells.has(it)
          == (@steps_to(it) <= steps and (it.row < row or (it.row == row and it.column < column)))
      }

      cell = Cell(column, row)
      if @steps_to(cell) <= steps { cells.push(cell) }
    }
  }

  cells
}
