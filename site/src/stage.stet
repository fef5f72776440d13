// The canvas, and the loop that moves and paints each frame.
import browser

import ./best_times
import ./geometry { spot }
import ./paint/scene
import ./play

pub view Stage() {
  <canvas
    role="img"
    aria-label="A wall phone, its coiled cord and its receiver"
    class.can-grab={play.can_grab}
    class.dragging={play.is_dragging}
    on.pointerdown={if event.button == 0 { play.press(event.id, spot(event.x, event.y)) }}
    on.pointermove={play.move(event.id, spot(event.x, event.y))}
    on.pointerup={play.release(event.id)}
    on.pointercancel={play.release(event.id)}
    on.wheel={
      // With Ctrl held, the wheel zooms the page.
      if event.ctrl { return }
      event.prevent_default()
      play.turn_wheel(event.dy)
    }
    on.mount={await animate(element)}
  ></canvas>
}

fn animate(canvas: HTMLCanvasElement) {
  claim before best_times.offer(time) { last play.advance returned solved_in and solved_in == time }

  pen = canvas.get_context("2d") else return
  var last_frame = await Window.next_frame()
  loop {
    now = await Window.next_frame()
    sharpness = fit(canvas)

    // A hidden tab gets no frames, so a long gap counts as a short one.
    solved_in = play.advance(min(now - last_frame, 100.0) / 1000.0)
    if solved_in is some(time) { best_times.offer(time) }
    last_frame = now
    scene.paint(pen, play.cord, play.camera, sharpness)
  }
}

// Gives the canvas as many pixels as it covers, up to twice the page's, and returns that ratio.
fn fit(canvas: HTMLCanvasElement) -> F64 {
  stage = spot(F64(max(canvas.client_width, 1)), F64(max(canvas.client_height, 1)))
  play.resize(stage)
  sharpness = min(window.device_pixel_ratio, 2.0)
  pixels = (stage * sharpness).map(F64.floor)
  (width, height) = (pixels.x.to_int_clamped(), pixels.y.to_int_clamped())

  // Setting a size wipes the canvas and its pen, even if it's the same size.
  if canvas.width != width { canvas.width = width }
  if canvas.height != height { canvas.height = height }
  sharpness
}
