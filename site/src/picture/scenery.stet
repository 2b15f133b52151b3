// The water, the rocks and the deep.
import browser
import math { tau }
import ../rules/sea { Sea }
import ./ink { Ink, Pen, scatter }
import ./layout { Point, cell_radius, center_of }

// Fills the whole canvas with dark water, and specks that drift through it.
pub fn draw_darkness(pen: Pen, size: Point, time: F64) {
  pen.fill_style = Ink.night.at(1.0)
  pen.fill_rect(0, 0, size.x, size.y)
  ink.glow(pen, size / 2.0, size.length() * 0.6, :water, 0.8)
  for speck in 0..90 {
    nearness = scatter(1.0, speck)
    x = scatter(2.0, speck) * size.x + time * (2.0 + 7.0 * nearness)
    y = scatter(3.0, speck) * size.y + 14.0 * (time * 0.3 + F64(speck)).sin()
    ink.circle(pen, Point { x: x.floor_mod(size.x), y }, 0.5 + nearness)
    ink.fill(pen, Ink.bubble.at(0.06 + 0.16 * nearness))
  }
}

pub fn draw_sea(pen: Pen, sea: Sea, time: F64) {
  for cell in sea.deep { ink.glow(pen, center_of(cell), 170.0, :night, 1.0) }
  for cell in sea.deep { draw_deep(pen, center_of(cell), time) }

  shore = Set.of(sea.water.keys().flat_map(cell => cell.within(1)))
  for cell in shore {
    if sea.is_rock(cell) { draw_rocks(pen, center_of(cell)) }
  }

  for cell in sea.water {
    center = center_of(cell)
    swell = (time * 0.6 + center.x * 0.008 + center.y * 0.005).sin()
    ink.hexagon(pen, center, cell_radius - 2.5)
    ink.fill(pen, Ink.water.at(0.66 + 0.1 * swell))
    ink.stroke(pen, Ink.bubble.at(0.08), 1.2)
  }
}

// Rings sink inward, as if down a shaft.
fn draw_deep(pen: Pen, center: Point, time: F64) {
  ink.hexagon(pen, center, cell_radius - 2.5)
  ink.fill(pen, "#05020a")
  ink.stroke(pen, Ink.danger.at(0.2), 1.5)
  for ring in 0..3 {
    height = 1.0 - (time * 0.14 + F64(ring) / 3.0).floor_mod(1.0)
    ink.hexagon(pen, center, (cell_radius - 3.0) * height)
    ink.stroke(pen, Ink.danger.at(1.8 * height * height * (1.0 - height)), 2.0)
  }
}

// A boulder, with smaller stones heaped round it.
fn draw_rocks(pen: Pen, center: Point) {
  seed = ink.seed_of(center)
  for stone in 0..5 {
    angle = (F64(stone) + scatter(seed, stone)) * tau / 5.0
    draw_stone(pen, center + Point.polar(angle, 33.0), 9.0 + 12.0 * scatter(seed, stone + 5))
  }

  draw_stone(pen, center + Point.polar(seed, 8.0), 27.0 + 14.0 * scatter(seed, 10))
}

fn draw_stone(pen: Pen, center: Point, radius: F64) {
  seed = ink.seed_of(center)
  corners = List.filled_by(7, corner => {
    Point.polar(seed + F64(corner) * tau / 7.0, radius * (0.78 + 0.3 * scatter(seed, corner)))
  })

  ink.path(pen, corners.map(corner => center + corner))
  pen.close_path()
  ink.stroke(pen, Ink.night.at(0.7), 6.0)
  ink.fill(pen, Ink.rock.at(1.0))

  top = center + Point { x: -0.14, y: -0.2 } * radius
  ink.path(pen, corners.map(corner => top + corner * 0.62))
  ink.fill(pen, Ink.bubble.at(0.055))
}
