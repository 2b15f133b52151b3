// Curtains of bubbles.
import browser
import math { pi, tau }
import ../rules/curtain { Curtain, curtain_turns }
import ../rules/sea { Sea }
import ./countdown { Countdown, countdowns_of }
import ./ink { Ink, Pen, scatter }
import ./layout { Point, border_between, center_of }

// A curtain thins as it ages.
pub fn draw_curtain(pen: Pen, sea: Sea, curtain: Curtain, turn: Int, time: F64) {
  stretches = curtain.borders()
    .filter(((inner, outer)) => sea.water.has(inner) or sea.water.has(outer))
    .map(((inner, outer)) => border_between(inner, outer))
  turns_left = curtain.turns_left(turn)

  pen.begin_path()
  for (start, end) in stretches {
    pen.move_to(start.x, start.y)
    pen.line_to(end.x, end.y)
  }

  ink.stroke(pen, Ink.bubble.at(0.18 * F64(turns_left) / F64(curtain_turns)), 18.0)
  ink.stroke(pen, Ink.bubble.at(0.75), 3.5)
  for (start, end) in stretches { draw_fizz(pen, start, end, 4 + 4 * turns_left, time) }
}

// The number of turns that a curtain has left, on each of its pieces. The `later` curtains were
// blown after it.
pub fn draw_countdowns(pen: Pen, sea: Sea, curtain: Curtain, later: [Curtain], turn: Int) {
  for Countdown { inner, outer, turns } in countdowns_of(sea, curtain, later, turn) {
    ink.badge(pen, "{turns}", center_of(inner).toward(center_of(outer), 0.5), :bubble)
  }
}

fn draw_fizz(pen: Pen, start: Point, end: Point, bubble_count: Int, time: F64) {
  seed = ink.seed_of(start + end)
  for bubble in 0..bubble_count {
    life = (time * 0.7 + scatter(seed, bubble)).floor_mod(1.0)
    drift = Point.polar(tau * scatter(seed + 1.0, bubble), 2.0 + 9.0 * life)
    radius = 1.0 + 5.0 * life * scatter(seed + 2.0, bubble)
    opacity = (life * pi).sin()
    ink.circle(pen, start.toward(end, F64(bubble) / F64(bubble_count)) + drift, radius)
    ink.fill(pen, Ink.bubble.at(0.25 * opacity))
    ink.stroke(pen, Ink.silver.at(0.9 * opacity), 1.1)
  }
}
