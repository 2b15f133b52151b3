// The canvas, and the loop that paints it.
import browser
import ./picture/layout { Layout, Point, center_of }
import ./picture/scenery
import ./picture/whale
import ./rules/levels { levels }

pub view Stage() {
  <canvas id="sea" role="img" aria-label="The sea" on.mount={await animate(element)}></canvas>
}

fn animate(canvas: HTMLCanvasElement) {
  pen = canvas.get_context("2d") else return
  loop {
    time = (await Window.next_frame()) / 1000.0
    size = fit(canvas, pen)
    sea = levels[0].sea
    layout = Layout(sea, size.x, size.y)
    scenery.draw_darkness(pen, size, time)
    pen.translate(layout.origin.x, layout.origin.y)
    pen.scale(layout.scale, layout.scale)
    scenery.draw_sea(pen, sea, time)
    whale.draw(pen, center_of(sea.whale_start), 0.0, time)
  }
}

// Gives the canvas a pixel for each of the screen's, and returns its size in CSS pixels, which the
// pen then draws in.
fn fit(canvas: HTMLCanvasElement, pen: CanvasRenderingContext2D) -> Point {
  size = Point { x: F64(canvas.client_width), y: F64(canvas.client_height) }

  // Any finer than this slows a phone down, and looks no better.
  ratio = min(window.device_pixel_ratio, 2.0)
  (width, height) = ((size.x * ratio).to_int_clamped(), (size.y * ratio).to_int_clamped())
  if canvas.width != width { canvas.width = width }
  if canvas.height != height { canvas.height = height }
  pen.set_transform(ratio, 0, 0, ratio, 0, 0)
  size
}
