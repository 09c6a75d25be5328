// The labels that show a newcomer where to take hold.
import browser
import ../shape/figure { Figure }
import ../shape/vector { Vector, xy }
import ../show/grip { Handle }
import ./brush { Pen, disc, ink, line, fill, ring, serif, white, write }

pub fn draw_hint(pen: Pen, figure: Figure, handle: Handle, seconds: F64) {
  center = handle.position(figure)
  label = center + offset_of(handle)
  line(pen, [center, label], white, 2.0)
  pulse = (seconds * 0.8).floor_mod(1.0)
  ring(pen, center, 9.0 + 20.0 * pulse, "rgb(255 250 240 / {1.0 - pulse})", 3.0)
  disc(pen, center, 7.0, white, outline: 2.0)

  pen.font = "italic 600 21px {serif}"
  half_width = pen.measure_text(handle.hint).width / 2.0 + 14.0
  pen.begin_path()
  pen.round_rect(label.x - half_width, label.y - 18.0, half_width * 2.0, 36, 18)
  fill(pen, ink)
  write(pen, handle.hint, label, white)
}

fn offset_of(handle: Handle) -> Vector {
  match handle {
    :head => xy(-165.0, 24.0)
    :hips => xy(180.0, 84.0)
    :hand => xy(235.0, -22.0)
  }
}
