// The colors and small shapes that the drawings share.
import browser
import math { tau }
import ./layout { Point }

pub type Pen = CanvasRenderingContext2D

// style.css has the same colors for the echoes, the bubbles and danger.
pub table Ink | channels: Str {
  night       | "2 8 15"
  water       | "10 42 62"
  rock        | "27 35 44"
  near        | "255 196 92"
  middling    | "84 230 190"
  far         | "134 150 255"
  danger      | "255 88 104"
  bubble      | "190 236 255"
  gold        | "255 226 150"
  silver      | "236 246 255"
}

pub fn Ink.at(self, opacity: F64) -> Text { "rgb({@channels} / {opacity.to_fixed(3)})" }

// A number from 0 to 1 that looks random, but is always the same for the same seeds. It lets a
// drawing scatter things without keeping any state.
pub fn scatter(seed: F64, index: Int) -> F64 {
  ((seed * 12.9898 + F64(index) * 78.233).sin() * 43758.5453).floor_mod(1.0)
}

pub fn seed_of(point: Point) -> F64 { point.x * 0.013 + point.y * 0.171 }

pub fn hexagon(pen: Pen, center: Point, radius: F64) {
  path(
    pen,
    List.filled_by(6, corner => center + Point.polar((F64(corner) + 0.5) * tau / 6.0, radius)),
  )
  pen.close_path()
}

pub fn circle(pen: Pen, center: Point, radius: F64) {
  pen.begin_path()
  pen.arc(center.x, center.y, radius, 0, tau)
}

pub fn path(pen: Pen, points: [Point]) {
  pen.begin_path()
  for point in points { pen.line_to(point.x, point.y) }
}

pub fn fill(pen: Pen, color: Str) {
  pen.fill_style = color
  pen.fill()
}

pub fn stroke(pen: Pen, color: Str, width: F64) {
  pen.stroke_style = color
  pen.line_width = width
  pen.stroke()
}

pub fn glow(pen: Pen, center: Point, radius: F64, ink: Ink, opacity: F64) {
  light = pen.create_radial_gradient(center.x, center.y, 0, center.x, center.y, radius)
  light.add_color_stop(0, ink.at(opacity))
  light.add_color_stop(0.5, ink.at(opacity * 0.35))
  light.add_color_stop(1, ink.at(0.0))
  circle(pen, center, radius)
  pen.fill_style = light
  pen.fill()
}

// Draws something that was designed at the origin and facing east.
pub fn placed(pen: Pen, at: Point, heading: F64, size: F64, draw: fn()) {
  pen.save()
  pen.translate(at.x, at.y)
  pen.rotate(heading)
  pen.scale(size, size)
  draw()
  pen.restore()
}

// Writes words with a dark edge, so that they can be read over anything.
pub fn write(pen: Pen, words: Str, center: Point, font: Str, ink: Ink) {
  pen.font = font
  pen.text_align = :center
  pen.text_baseline = :middle
  pen.stroke_style = Ink.night.at(0.85)
  pen.line_width = 7
  pen.stroke_text(words, center.x, center.y)
  pen.fill_style = ink.at(1.0)
  pen.fill_text(words, center.x, center.y)
}

// A number on a small disc.
pub fn badge(pen: Pen, number: Str, center: Point, ink: Ink) {
  circle(pen, center, 17.0)
  fill(pen, Ink.night.at(1.0))
  stroke(pen, ink.at(1.0), 2.5)
  write(pen, number, center + Point { y: 1.0 }, "bold 21px sans-serif", ink)
}

pub fn arrow(pen: Pen, center: Point, heading: F64, size: F64, ink: Ink) {
  placed(pen, center, heading, size, () => {
    path(pen, [Point { x: 3.0, y: -6.5 }, Point { x: 10.0 }, Point { x: 3.0, y: 6.5 }])
    pen.move_to(-10, 0)
    pen.line_to(10, 0)
    stroke(pen, ink.at(1.0), 3.0)
  })
}
