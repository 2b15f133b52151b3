// The herring: the ghosts that make up the cloud, and the arrows that say where they'd flee.
import browser
import math { tau }
import ../rules/call { Call, Echo }
import ../rules/cell { Cell }
import ../rules/cloud { Cloud, Sounding }
import ./ink { Ink, Pen, scatter }
import ./layout { Point, cell_radius, center_of }
import ./timing { Timing }

pub table ink_of(echo: Echo) -> Ink {
  :near     => :near
  :middling => :middling
  :far      => :far
}

// Shows what a call would do. Each cell has the color of its echo, and an arrow to where it would
// flee, or a ring if it's cornered.
pub fn draw_cloud(pen: Pen, cloud: Cloud, call: Call, time: F64) {
  for cell in cloud.cells { draw_ghost(pen, cloud, call, cell, 0.0, time) }
  for cell in cloud.cells {
    refuge = call.startle(cloud.sea, cell)
    if refuge == cell {
      ink.circle(pen, center_of(cell), 38.0)
      ink.stroke(pen, ink_of(call.echo_from(cell)).at(0.95), 3.5)
    } else {
      (from, to) = (center_of(cell), center_of(refuge))
      (size, color) = if cloud.sea.deep.has(refuge) { (1.6, Ink.danger) } else { (1.0, Ink.silver) }
      ink.arrow(pen, from.toward(to, 0.5), (to - from).angle(), size, color)
    }
  }
}

// Plays out a call on the cloud as it was before. The cells that the echo rules out fade away, and
// then the rest take fright.
pub fn draw_fright(pen: Pen, cloud: Cloud, sounding: Sounding, timing: Timing) {
  for cell in cloud.cells {
    if sounding.call.answer_from(cloud.sea, cell) == sounding.answer {
      draw_ghost(pen, cloud, sounding.call, cell, timing.flight(), timing.time)
    } else {
      pen.global_alpha = 1.0 - timing.between(0.1, 0.55)
      draw_ghost(pen, cloud, sounding.call, cell, 0.0, timing.time)
      pen.global_alpha = 1.0
    }
  }
}

// One cell of the cloud, which has come a share `fled` of the way to its refuge. The smaller the
// cloud is, the more solid each ghost becomes.
fn draw_ghost(pen: Pen, cloud: Cloud, call: Call, cell: Cell, fled: F64, time: F64) {
  (from, to) = (center_of(cell), center_of(call.startle(cloud.sea, cell)))
  at = from.toward(to, fled)
  color = ink_of(call.echo_from(cell))
  solidity = 1.0 / F64(cloud.cells.size).sqrt()
  ink.hexagon(pen, at, cell_radius - 2.5)
  ink.fill(pen, color.at(0.1))
  ink.glow(pen, at, 68.0 + 50.0 * solidity, color, 0.24 + 0.25 * solidity)

  pen.fill_style = color.at(0.55 + 0.45 * solidity)
  fish_count = 5 + 16 / cloud.cells.size
  own_time = time + ink.seed_of(from)
  if from == to {
    draw_ball(pen, at, fish_count + 2, own_time)
  } else {
    ink.placed(pen, at, (to - from).angle(), 1.0, () => draw_shoal(pen, fish_count, own_time))
  }
}

// Steps of this angle spread points evenly over a disc, as in a sunflower.
const golden_angle = 2.39996

fn spot_in_school(fish: Int, fish_count: Int, turn: F64) -> Point {
  Point.polar(F64(fish) * golden_angle + turn, 28.0 * ((F64(fish) + 0.5) / F64(fish_count)).sqrt())
}

// Herring that have a way out all face it.
fn draw_shoal(pen: Pen, fish_count: Int, time: F64) {
  for fish in 0..fish_count {
    sway = (time * 2.2 + tau * scatter(4.0, fish)).sin()
    draw_fish(
      pen,
      spot_in_school(fish, fish_count, 0.0) + Point { x: 3.0 * sway - 2.0 },
      0.14 * sway,
    )
  }
}

// Herring that have none mill round in a ball.
pub fn draw_ball(pen: Pen, center: Point, fish_count: Int, time: F64) {
  for fish in 0..fish_count {
    spot = spot_in_school(fish, fish_count, time * 1.1)
    draw_fish(pen, center + spot, spot.angle() + tau / 4.0)
  }
}

pub fn draw_fish(pen: Pen, at: Point, heading: F64) {
  ink.placed(pen, at, heading, 1.0, () => {
    pen.begin_path()
    pen.move_to(9, 0)
    pen.quadratic_curve_to(3, 6, -9, -2.8)
    pen.line_to(-9, 2.8)
    pen.quadratic_curve_to(3, -6, 9, 0)
    pen.fill()
  })
}
