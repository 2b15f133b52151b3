// The sound of a call, and the rings that its echoes are measured by.
import browser
import ../rules/call { Call }
import ../rules/cloud { Sounding }
import ../rules/sea { Sea }
import ./herring { ink_of }
import ./ink { Ink, Pen }
import ./layout { Point, border_between, center_of }
import ./timing { Timing }

// Dots the outer edges of near and of middling.
pub fn draw_ranges(pen: Pen, sea: Sea, call: Call) {
  for inner in sea.water {
    echo = call.echo_from(inner)
    for outer in inner.neighbors() {
      if not sea.water.has(outer) or Int(call.echo_from(outer)) <= Int(echo) { continue }
      (start, end) = border_between(inner, outer)
      for dot in 0..6 {
        ink.circle(pen, start.toward(end, F64(dot) / 6.0), 1.5)
        ink.fill(pen, ink_of(echo).at(0.55))
      }
    }
  }
}

// Ripples spread from the whale, and the echo's name floats up.
pub fn draw_call(pen: Pen, sounding: Sounding, timing: Timing) {
  whale = center_of(sounding.call.whale)
  for ripple in 0..4 {
    age = timing.age - 0.11 * F64(ripple)
    if not (0.0 < age < 1.0) { continue }
    ink.circle(pen, whale, 40.0 + 900.0 * age)
    ink.stroke(pen, Ink.bubble.at(0.5 * (1.0 - age)), 7.0 - 1.6 * F64(ripple))
  }

  pen.global_alpha = timing.between(0.1, 0.35) - timing.between(1.3, 1.8)
  at = whale - Point { y: 45.0 + 15.0 * timing.between(0.0, 1.8) }
  echo = sounding.answer.echo
  ink.write(pen, echo.name, at, "italic 46px Georgia, serif", ink_of(echo))
  pen.global_alpha = 1.0
}
