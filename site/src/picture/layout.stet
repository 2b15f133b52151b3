// Where cells lie in the picture, and how the picture fits on the canvas.
import ../rules/cell { Cell }
import ../rules/sea { Sea }

// The picture has its own units, in which y points down.
pub data Point { x: F64 = 0.0, y: F64 = 0.0 }
pub Point is vector

const cell_width = 100.0
const row_height = 86.6025

// How far a hexagon's corners are from its center.
pub const cell_radius = 57.735

// The room that's left round the centers of the outermost cells.
const margin = 85.0

pub fn Point.polar(angle: F64, length: F64) -> Point {
  Point { x: angle.cos(), y: angle.sin() } * length
}

pub fn Point.angle(self) -> F64 { @y.atan2(@x) }
pub fn Point.length(self) -> F64 { @x.hypot(@y) }
pub fn Point.toward(self, other: Point, share: F64) -> Point { self + (other - self) * share }

pub fn center_of(cell: Cell) -> Point {
  Point { x: (F64(cell.column) + F64(cell.row) / 2.0) * cell_width, y: F64(cell.row) * row_height }
}

// The two ends of the border between neighboring cells.
pub fn border_between(a: Cell, b: Cell) -> (Point, Point) {
  across = center_of(b) - center_of(a)
  middle = center_of(a) + across / 2.0
  along = Point { x: -across.y, y: across.x } * (cell_radius / cell_width / 2.0)
  (middle - along, middle + along)
}

// `origin` is where the picture's own origin lies on the canvas, in CSS pixels.
pub data Layout { origin: Point, scale: F64 }

// Centers a sea on a canvas, as large as it fits.
pub fn Layout.new(sea: Sea, width: F64, height: F64) -> Layout {
  var low = center_of(sea.whale_start), high = low
  for cell in sea.cells() {
    center = center_of(cell)
    low = Point { x: min(low.x, center.x), y: min(low.y, center.y) }
    high = Point { x: max(high.x, center.x), y: max(high.y, center.y) }
  }

  size = high - low + Point { x: margin, y: margin } * 2.0
  scale = min(min(width / size.x, height / size.y), 1.15)
  Layout { origin: (Point { x: width, y: height } - (low + high) * scale) / 2.0, scale }
}

pub fn Layout.pixel_of(self, point: Point) -> Point { @origin + point * @scale }

pub fn Layout.cell_at(self, pixel: Point) -> Cell {
  point = (pixel - @origin) / @scale
  row = (point.y / row_height).round()
  column = (point.x / cell_width - row / 2.0).round()
  guess = Cell(column.to_int_clamped(-999, 999), row.to_int_clamped(-999, 999))

  // Rounding treats the cells as bricks, so near a corner the right one may be next door.
  guess.within(1).min_by(cell => (center_of(cell) - point).length()) else guess
}
