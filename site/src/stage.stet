// The canvas, and the loop that paints it.
import browser
import math { pi, tau }
import ./controls
import ./game
import ./picture/layout { Layout, Point }
import ./picture/scene { Scene }
import ./picture/timing { Timing }
import ./replay
import ./rules/cell { Cell }

live showing = Scene {
  change: replay.change,
  targets: controls.targets,
  cursor: controls.cursor,
  hint: controls.hinted_cell,
  aim: controls.aim,
  trail: replay.shown_trail,
  ending: if replay.shown_step == replay.last_step { game.outing.hunt.outcome } else { none },
}

pub view Stage() {
  <canvas
    id="sea"
    role="button"
    tabindex="0"
    aria-label="The sea. The arrow keys aim, and Enter picks a cell."
    class.aimed={controls.aim is not none}
    on.mount={await animate(element)}
    on.pointermove={if not event.touch { controls.point_at(cell_under(event)) }}
    on.pointerleave={if not event.touch { controls.point_at(none) }}
    on.click={click(event)}
    on.keydown={press(event)}
  ></canvas>
}

fn cell_under(event: PointerEvent) -> Cell {
  Layout(game.level.sea, event.width, event.height).cell_at(Point { x: event.x, y: event.y })
}

// A double click counts once, since the first click may have changed the tool.
fn click(event: PointerEvent) {
  if event.touch {
    controls.tap(cell_under(event))
  } else if event.click_count <= 1 {
    controls.use_tool_on(cell_under(event))
  }
}

fn press(event: KeyEvent) {
  if event.key is not "Enter" | " " { return }
  event.prevent_default()
  if not event.repeat and controls.cursor is some(cell) { controls.use_tool_on(cell) }
}

// For people who've asked for less motion, nothing sways and every move is already over.
const stillness = Timing { time: 0.0, age: 60.0 }

fn animate(canvas: HTMLCanvasElement) {
  pen = canvas.get_context("2d") else return
  var changes = replay.changes, changed_at = 0.0, last_time = 0.0, heading = 0.0
  loop {
    time = (await Window.next_frame()) / 1000.0
    if changes != replay.changes { (changes, changed_at) = (replay.changes, time) }

    is_still = Window.matches_media("(prefers-reduced-motion: reduce)")
    timing = if is_still { stillness } else { Timing { time, age: time - changed_at } }
    if @showing.whale_heading(timing) is some(wanted) {
      heading = turned(heading, wanted, if is_still { 1.0 } else { (time - last_time) * 7.0 })
    }

    last_time = time
    @showing.draw(pen, fit(canvas, pen), heading, timing)
  }
}

// Turns a share of the way toward another heading, by the shorter way round.
fn turned(heading: F64, wanted: F64, share: F64) -> F64 {
  heading + ((wanted - heading + pi).floor_mod(tau) - pi) * min(share, 1.0)
}

// Gives the canvas a pixel for each of the screen's, and returns its size in CSS pixels, which the
// pen then draws in.
fn fit(canvas: HTMLCanvasElement, pen: CanvasRenderingContext2D) -> Point {
  size = Point { x: F64(canvas.client_width), y: F64(canvas.client_height) }

  // Any finer than this slows a phone down, and looks no better.
  ratio = min(window.device_pixel_ratio, 2.0)
  (width, height) = ((size.x * ratio).to_int_clamped(), (size.y * ratio).to_int_clamped())
  if canvas.width != width { canvas.width = width }
  if canvas.height != height { canvas.height = height }
  pen.set_transform(ratio, 0, 0, ratio, 0, 0)
  size
}
