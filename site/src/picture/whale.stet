// The humpback, seen from above.
import browser
import ./ink { Ink, Pen }
import ./layout { Point }

const hide = "#35566f"

pub fn draw(pen: Pen, at: Point, heading: F64, time: F64) {
  beat = (time * 2.0).sin()
  tail = Point { x: -58.0, y: 4.0 * beat }
  ink.glow(pen, at, 100.0, :bubble, 0.2)
  ink.placed(pen, at, heading, 0.95, () => {
    for side in [-1.0, 1.0] {
      shoulder = Point { x: 18.0, y: 14.0 * side }
      ink.placed(pen, shoulder, side * (2.15 + 0.12 * beat), 1.0, () => draw_flipper(pen, side))
    }

    ink.placed(pen, tail, -0.2 * beat, 1.0, () => draw_flukes(pen))
    draw_body(pen, tail)
    draw_markings(pen, tail)
  })
}

fn draw_flipper(pen: Pen, side: F64) {
  pen.begin_path()
  pen.move_to(0, -5.0 * side)
  pen.bezier_curve_to(16, -13.0 * side, 38, -6.0 * side, 50, 6.0 * side)
  pen.bezier_curve_to(34, 2.0 * side, 16, 3.0 * side, 0, 5.0 * side)
  ink.fill(pen, "#cfe3ee")
}

fn draw_flukes(pen: Pen) {
  pen.begin_path()
  for side in [-1.0, 1.0] {
    pen.move_to(5, 0)
    pen.bezier_curve_to(0, 10.0 * side, -6, 22.0 * side, -21, 27.0 * side)
    pen.bezier_curve_to(-15, 16.0 * side, -21, 7.0 * side, -13, 0)
  }

  ink.stroke(pen, Ink.bubble.at(0.6), 2.6)
  ink.fill(pen, hide)
}

fn draw_body(pen: Pen, tail: Point) {
  pen.begin_path()
  pen.move_to(58, 0)
  pen.bezier_curve_to(57, 11, 36, 20, 12, 19)
  pen.bezier_curve_to(-16, 18, -36, 7, tail.x, tail.y + 3.0)
  pen.line_to(tail.x, tail.y - 3.0)
  pen.bezier_curve_to(-36, -7, -16, -18, 12, -19)
  pen.bezier_curve_to(36, -20, 57, -11, 58, 0)
  ink.stroke(pen, Ink.bubble.at(0.6), 2.6)

  shading = pen.create_linear_gradient(0, -20, 0, 20)
  shading.add_color_stop(0, "#182c3e")
  shading.add_color_stop(0.45, hide)
  shading.add_color_stop(1, "#132434")
  pen.fill_style = shading
  pen.fill()
}

// The ridge of the back, the blowholes, and the knobs on the head.
fn draw_markings(pen: Pen, tail: Point) {
  ink.path(pen, [Point { x: -8.0 }, Point { x: -28.0 }, tail * 0.85])
  ink.stroke(pen, Ink.bubble.at(0.25), 2.0)
  for side in [-1.0, 1.0] {
    ink.path(pen, [Point { x: 24.0, y: 1.5 * side }, Point { x: 19.0, y: 3.0 * side }])
    ink.stroke(pen, Ink.night.at(0.8), 1.8)
    for knob in 0..4 {
      along = F64(knob)
      ink.circle(pen, Point { x: 52.0 - 6.5 * along, y: (3.5 + 2.8 * along) * side }, 1.3)
      ink.fill(pen, Ink.bubble.at(0.5))
    }
  }
}
