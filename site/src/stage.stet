// The canvas, and the loop that keeps it painted.
import browser
import ./paint/picture
import ./paint/theater
import ./performance
import ./shape/camera { Camera }

var camera = Camera {}

fn keep_scenery_painted(canvas: HTMLCanvasElement) {
  ResizeObserver(_ => {
    @camera = Camera { width: F64(canvas.client_width), height: F64(canvas.client_height) }
    if picture.fresh_pen(canvas, @camera) is some(pen) { theater.draw_theater(pen, @camera) }
  }).observe(canvas)
}

fn animate(canvas: HTMLCanvasElement) {
  var last_frame = await Window.next_frame()
  loop {
    now = await Window.next_frame()

    // A hidden tab gets no frames, so a long gap counts as a short one.
    performance.advance(min(now - last_frame, 250.0) / 1000.0)
    last_frame = now
    pen = picture.fresh_pen(canvas, @camera) else return
    picture.draw_gentleman(pen, performance.now)
  }
}

pub view Stage() {
  <div class="stage">
    <canvas aria-hidden="true" on.mount={keep_scenery_painted(element)}></canvas>
    <canvas
      id="gentleman"
      role="img"
      aria-label="A padded gentleman in a tight suit"
      on.mount={await animate(element)}
    ></canvas>
  </div>
}
