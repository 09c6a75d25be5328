// What's drawn over the show to help the player: where to take hold, where the needle is, and
// which stitch has just gone in a replay.
import browser
import ../rules/pattern { Spot }
import ../rules/thread { Thread }
import ../shape/figure { Figure }
import ../shape/vector { Vector, xy }
import ../show/grip { Handle }
import ../show/needle { spot_at }
import ./brush { cutout, flourish, placed, Pen, disc, ink, line, fill, ring, serif, white, write }
import ./seams { color_of }

// No thread is this color, and nor is anything that he wears.
pub const mark_color = "#ff5cf0"

pub fn draw_hint(pen: Pen, figure: Figure, handle: Handle, seconds: F64) {
  center = handle.position(figure)
  label = center + offset_of(handle)
  line(pen, [center, label], white, 2.0)
  pulse = (seconds * 0.8).floor_mod(1.0)
  ring(pen, center, 9.0 + 20.0 * pulse, "rgb(255 250 240 / {1.0 - pulse})", 3.0)
  disc(pen, center, 7.0, white, outline: 2.0)

  pen.font = "italic 600 21px {serif}"
  half_width = pen.measure_text(handle.hint).width / 2.0 + 14.0
  pen.begin_path()
  pen.round_rect(label.x - half_width, label.y - 18.0, half_width * 2.0, 36, 18)
  fill(pen, ink)
  write(pen, handle.hint, label, white)
}

fn offset_of(handle: Handle) -> Vector {
  match handle {
    :head => xy(-165.0, 24.0)
    :hips => xy(-118.0, 128.0)
    :hand => xy(220.0, 60.0)
  }
}

// The needle's point is at the pointer, and a ring marks the stitch that it would sew.
pub fn draw_needle(pen: Pen, figure: Figure, point: Vector, thread: Thread) {
  if spot_at(figure, point) is some(spot) { ring(pen, figure.position_of(spot), 14.0, white, 2.5) }
  placed(pen, point, 0.6, () => {
    cutout(pen, "M0 0 L3.5 -58 Q0 -72 -3.5 -58 Z", "#e4e9f0", outline: 1.5)
    tail = "M0 -60 C22 -76 34 -52 28 -38 S44 -14 54 -26"
    flourish(pen, tail, width: 5.0)
    flourish(pen, tail, color_of(thread), 2.8)
  })
}

pub fn draw_mark(pen: Pen, figure: Figure, spot: Spot) {
  ring(pen, figure.position_of(spot), 19.0, ink, 9.0)
  ring(pen, figure.position_of(spot), 19.0, mark_color, 5.0)
}
