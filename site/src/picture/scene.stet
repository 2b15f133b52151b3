// Everything that's on the canvas, in the order that it's painted.
import browser
import ../rules/cell { Cell }
import ../rules/cloud { Sounding }
import ../rules/curtain { Curtain }
import ../rules/hunt { Outcome }
import ../rules/position { Move, Position }
import ./bubbles
import ./echo
import ./herring
import ./ink { Ink, Pen }
import ./layout { Layout, Point, cell_radius, center_of }
import ./scenery
import ./timing { Timing }
import ./trail
import ./whale

// A move, with the positions on each side of it. At the start of a hunt there's no move.
pub data Change { before: Position, move: Move?, after: Position }

pub fn Change.at_rest(position: Position) -> Change {
  Change { before: position, move: none, after: position }
}

pub data Scene {
  change: Change,
  targets: List<Cell>,
  cursor: Cell?,
  hint: Cell?,
  // The move that the player is thinking of. The cloud is drawn as it would then respond to a call.
  aim: Move?,
  // Where the school really was at each step up to this one. It's empty until the hunt is over.
  trail: List<Cell>,
  // How the hunt ended, if it was this change that ended it.
  ending: Outcome?,
}

// Where the whale wants to face, which is the way that it's swimming, and then toward the cloud.
pub fn Scene.whale_heading(self, timing: Timing) -> F64? {
  position = @change.after
  swim = center_of(position.whale) - center_of(@change.before.whale)
  if swim.length() > 0.0 and timing.swim() < 1.0 { return swim.angle() }
  if @ending is not none { return none }

  var pull = Point {}
  for cell in position.cloud.cells { pull += center_of(cell) - center_of(position.whale) }
  if pull.length() < 1.0 { none } else { pull.angle() }
}

pub fn Scene.draw(self, pen: Pen, size: Point, heading: F64, timing: Timing) {
  position = @change.after
  sea = position.cloud.sea
  layout = Layout(sea, size.x, size.y)
  scenery.draw_darkness(pen, size, timing.time)
  pen.translate(layout.origin.x, layout.origin.y)
  pen.scale(layout.scale, layout.scale)
  pen.line_cap = :round
  pen.line_join = :round

  scenery.draw_sea(pen, sea, timing.time)
  if @ending is none { echo.draw_ranges(pen, sea, position.call_after(@aim)) }
  @draw_targets(pen)
  @draw_whale(pen, heading, timing)
  @draw_cloud(pen, timing)
  @draw_curtains(pen, timing)
  @draw_truth(pen, timing)
  if @hint is some(cell) { draw_hint(pen, center_of(cell), timing.time) }
  if @new_sounding() is some(sounding) { echo.draw_call(pen, sounding, timing) }
}

fn Scene.new_sounding(self) -> read Sounding? {
  if @change.move == :call { @change.after.cloud.last_sounding() } else { none }
}

fn Scene.draw_cloud(self, pen: Pen, timing: Timing) {
  if @new_sounding() is some(sounding) and timing.flight() < 1.0 {
    herring.draw_fright(pen, @change.before.cloud, sounding, timing)
  } else if @ending is none {
    herring.draw_cloud(pen, @change.after.cloud, @change.after.call_after(@aim), timing.time)
  }
}

fn Scene.draw_targets(self, pen: Pen) {
  for cell in @targets {
    ink.hexagon(pen, center_of(cell), cell_radius - 9.0)
    ink.stroke(pen, Ink.bubble.at(0.24), 2.0)
  }

  if @cursor is some(cell) and not @change.after.cloud.sea.is_rock(cell) {
    ink.hexagon(pen, center_of(cell), cell_radius - 5.0)
    ink.stroke(pen, Ink.silver.at(if @aim is none { 0.3 } else { 0.95 }), 3.5)
  }
}

fn Scene.draw_whale(self, pen: Pen, heading: F64, timing: Timing) {
  here = center_of(@change.after.whale)
  whale.draw(pen, center_of(@change.before.whale).toward(here, timing.swim()), heading, timing.time)
  if @aim is some(:swim(cell) | :lunge(cell)) {
    pen.global_alpha = 0.4
    whale.draw(pen, center_of(cell), (center_of(cell) - here).angle(), timing.time)
    pen.global_alpha = 1.0
  }
}

fn Scene.draw_curtains(self, pen: Pen, timing: Timing) {
  (before, after) = (@change.before, @change.after)
  sea = after.cloud.sea

  // A curtain whose last turn this was stays until the herring have been seen to stop at it.
  pen.global_alpha = 1.0 - timing.between(0.85, 1.2)
  for i, curtain in before.curtains {
    if after.curtains.has(curtain) { continue }
    bubbles.draw_curtain(pen, sea, curtain, before.turn, timing.time)
    bubbles.draw_countdowns(pen, sea, curtain, before.curtains[i + 1..], before.turn)
  }

  lasting = after.call_after(@aim).curtains
  planned: List<Curtain> = if @aim is some(:blow(middle)) {
    [after.curtain_behind(middle)]
  } else {
    []
  }

  shown = after.curtains + planned
  for i, curtain in after.curtains {
    rise = if before.curtains.has(curtain) { 1.0 } else { timing.between(-0.3, 0.4) }
    pen.global_alpha = if lasting.has(curtain) { rise } else { 0.3 }
    bubbles.draw_curtain(pen, sea, curtain, after.turn, timing.time)

    // If the previewed swim would burst it, an arrow may need a number's place.
    if lasting.has(curtain) {
      bubbles.draw_countdowns(pen, sea, curtain, shown[i + 1..], after.turn)
    }
  }

  for curtain in planned {
    pen.global_alpha = 0.5
    bubbles.draw_curtain(pen, sea, curtain, after.turn, timing.time)

    // Its numbers are solid, or a ring or an older curtain would show through them.
    pen.global_alpha = 1.0
    bubbles.draw_countdowns(pen, sea, curtain, [], after.turn)
  }

  pen.global_alpha = 1.0
}

fn Scene.draw_truth(self, pen: Pen, timing: Timing) {
  school = @trail.last() else return
  if @ending == :caught and timing.swim() > 0.7 {
    trail.draw_catch(pen, center_of(school), timing)
  } else {
    previous = @trail[max(@trail.size - 2, 0)]
    trail.draw_school(
      pen,
      center_of(previous).toward(center_of(school), timing.flight()),
      timing.time,
    )
  }

  trail.draw_trail(pen, @trail, if @ending is none { 1.0 } else { timing.between(1.0, 2.6) })
}

fn draw_hint(pen: Pen, center: Point, time: F64) {
  ink.hexagon(pen, center, cell_radius)
  ink.stroke(pen, Ink.gold.at(0.25), 18.0 + 6.0 * (time * 3.0).sin())
  ink.stroke(pen, Ink.gold.at(1.0), 5.0)
  ink.write(pen, "here", center, "italic 28px Georgia, serif", :gold)
}
