import math { tau }
import ../rules/levels { levels }

test "on any screen, every cell is in view, and is found from just inside each of its corners" {
  sea = levels[each(0..levels.size)].sea
  (width, height) = each((390.0, 360.0), (900.0, 800.0), (2000.0, 500.0))
  layout = Layout(sea, width, height)
  for cell in sea.cells() {
    for corner in 0..6 {
      offset = Point.polar((F64(corner) + 0.5) * tau / 6.0, cell_radius - 1.0)
      pixel = layout.pixel_of(center_of(cell) + offset)
      expect 0.0 < pixel.x < width and 0.0 < pixel.y < height
      expect layout.cell_at(pixel) == cell
    }
  }
}

test "a border runs between two corners" {
  (north, south) = border_between(Cell(0, 0), Cell(1, 0))
  expect north.x == 50.0 and north.y.is_near(-28.87, 0.01)
  expect south.x == 50.0 and south.y.is_near(28.87, 0.01)
}
