// Everything that's on the canvas, in the order that it's painted.
import browser
import ../rules/cloud { Clue }
import ../rules/position { Move, Position }
import ./echo
import ./herring
import ./ink { Pen }
import ./layout { Layout, Point, center_of }
import ./scenery
import ./timing { Timing }
import ./whale

// A move, with the positions on each side of it. At the start of a hunt there's no move.
pub data Change { before: Position, move: Move?, after: Position }

pub fn Change.at_rest(position: Position) -> Change {
  Change { before: position, move: none, after: position }
}

pub data Scene { change: Change }

// Where the whale wants to face, which is toward the middle of the cloud.
pub fn Scene.whale_heading(self) -> F64? {
  position = @change.after
  var pull = Point {}
  for cell in position.cloud.cells { pull += center_of(cell) - center_of(position.whale) }
  if pull.length() < 1.0 { none } else { pull.angle() }
}

pub fn Scene.draw(self, pen: Pen, size: Point, heading: F64, timing: Timing) {
  position = @change.after
  sea = position.cloud.sea
  layout = Layout(sea, size.x, size.y)
  scenery.draw_darkness(pen, size, timing.time)
  pen.translate(layout.origin.x, layout.origin.y)
  pen.scale(layout.scale, layout.scale)
  pen.line_cap = :round
  pen.line_join = :round

  scenery.draw_sea(pen, sea, timing.time)
  echo.draw_ranges(pen, sea, position.next_call())
  whale.draw(pen, center_of(position.whale), heading, timing.time)
  @draw_cloud(pen, timing)
  if @new_clue() is some(clue) { echo.draw_call(pen, clue, timing) }
}

fn Scene.new_clue(self) -> read Clue? {
  if @change.move == :call { @change.after.cloud.clues.last() } else { none }
}

fn Scene.draw_cloud(self, pen: Pen, timing: Timing) {
  if @new_clue() is some(clue) and timing.flight() < 1.0 {
    herring.draw_fright(pen, @change.before.cloud, clue, timing)
  } else {
    herring.draw_cloud(pen, @change.after.cloud, @change.after.next_call(), timing.time)
  }
}
