// The real school and the trail that it left, which are shown once a hunt is over.
import browser
import math { tau }
import ../rules/cell { Cell }
import ./herring
import ./ink { Ink, Pen, scatter }
import ./layout { Point, center_of }
import ./timing { Timing }

// `trail` has the school's cell at each step so far. The line stops a share `drawn` of the way
// along.
pub fn draw_trail(pen: Pen, trail: [Cell], drawn: F64) {
  var stops = List<Point>()
  for cell in trail {
    if stops.last() != center_of(cell) { stops.push(center_of(cell)) }
  }

  for leg in 1..stops.size {
    share = min(drawn * F64(stops.size - 1) - F64(leg - 1), 1.0)
    if share > 0.0 { draw_leg(pen, stops[leg - 1], stops[leg], share) }
  }

  ink.circle(pen, stops[0], 9.0)
  ink.fill(pen, Ink.night.at(1.0))
  ink.stroke(pen, Ink.gold.at(1.0), 4.5)
  ink.write(pen, "start", stops[0] + Point { y: 28.0 }, "italic 24px Georgia, serif", :gold)
}

fn draw_leg(pen: Pen, from: Point, to: Point, share: F64) {
  end = from.toward(to, share)
  ink.path(pen, [from, end])
  ink.stroke(pen, Ink.gold.at(0.16), 18.0)
  ink.stroke(pen, Ink.gold.at(1.0), 4.5)
  ink.circle(pen, end, 7.0)
  ink.fill(pen, Ink.gold.at(1.0))
  if share > 0.7 {
    ink.arrow(pen, from.toward(to, 0.55), (to - from).angle(), 1.5, :gold)
  }
}

pub fn draw_school(pen: Pen, at: Point, time: F64) {
  ink.glow(pen, at, 105.0, :silver, 0.45)
  pen.fill_style = Ink.silver.at(1.0)
  herring.draw_ball(pen, at, 22, time)
}

// The lunge throws up a ring of foam, and a few stragglers get away.
pub fn draw_catch(pen: Pen, at: Point, timing: Timing) {
  burst = timing.between(0.3, 1.9)
  ink.glow(pen, at, 300.0, :gold, 0.22 * burst)
  ink.circle(pen, at, 40.0 + 260.0 * burst)
  ink.stroke(pen, Ink.silver.at(0.7 * (1.0 - burst)), 12.0)

  pen.fill_style = Ink.silver.at(1.0 - timing.between(1.2, 2.6))
  for fish in 0..40 {
    heading = tau * scatter(5.0, fish)
    distance = 20.0 + (50.0 + 190.0 * scatter(6.0, fish)) * burst
    herring.draw_fish(pen, at + Point.polar(heading, distance), heading)
  }
}
