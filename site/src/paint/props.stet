// Everything that moves and isn't the gentleman: props, lost buttons, scraps and words.
import browser
import ../shape/vector { Vector, eased, xy }
import ../show/buttons { Button, gong_center, gong_radius }
import ../show/fuss { Fuss, Scrap, scrap_seconds }
import ../show/words { Word }
import ./brush {
  Pen, disc, fill, flourish, ink, line, oval, patch, placed, ring, serif, stroke, white, write,
}
import ./seams { color_of, draw_button }

const cord_length = 420.0

pub fn draw_gong(pen: Pen, since_rung: F64) {
  swing = -0.1 * (since_rung * 7.0).sin() * (-since_rung * 1.3).exp()
  placed(pen, gong_center - xy(0.0, cord_length), swing, () => {
    center = xy(0.0, cord_length)
    for x in [-24.0, 24.0] {
      line(pen, [xy(x, -600.0), center + xy(x, -40.0)], "#4a2c1c", 2.5)
    }

    disc(pen, center, gong_radius, "#c8912e", outline: 2.5)
    disc(pen, center, gong_radius - 9.0, "#e3b04a")
    ring(pen, center, 27.0, "#c8912e", 2.0)
    disc(pen, center, 13.0, "#f7d47c", outline: 1.0)
    if since_rung < 0.8 {
      ring(
        pen,
        center,
        gong_radius + since_rung * 90.0,
        "rgb(255 240 190 / {1.0 - since_rung / 0.8})",
        4.0,
      )
    }
  })
}

pub fn draw_lost_button(pen: Pen, button: Button) {
  streak = [button.position, button.position - button.velocity * 0.045]
  line(pen, streak, "rgb(255 250 240 / 0.55)", 7.0)
  draw_button(pen, button.position, button.angle, button.thread)
}

pub fn draw_fuss(pen: Pen, fuss: Fuss) {
  for scrap in fuss.scraps { draw_scrap(pen, scrap) }
  for word in fuss.words { draw_word(pen, word) }
}

fn draw_scrap(pen: Pen, scrap: Scrap) {
  placed(pen, scrap.position, scrap.spin * scrap.age, () => {
    size = eased((scrap_seconds - scrap.age) / 0.6)
    pen.scale(size, size)
    match scrap.thread {
      some(thread) => flourish(pen, "M-7 0 Q-3 -6 0 0 T7 0", color_of(thread), 2.4)
      none => for puff in [xy(-5.0, 2.0), xy(5.0, 3.0), xy(0.0, -4.0)] {
        disc(pen, puff, 6.5, white)
      }
    }
  })
}

fn draw_word(pen: Pen, word: Word) {
  placed(pen, word.position, word.tilt, () => {
    size = 0.4 + 0.6 * eased(word.age / 0.08)
    pen.scale(size, size)
    pen.global_alpha = eased((word.lifetime() - word.age) / 0.2)
    pen.font = "italic 900 {word.size}px {serif}"
    write(
      pen,
      word.text,
      Vector {},
      if word.is_loud() { "#ffd84d" } else { white },
      outline: word.size / 10.0,
      widest: word.width(),
    )
  })
}

pub fn draw_sixpence(pen: Pen) {
  oval(pen, xy(170.0, 0.0), 16.0, 8.0, ink)
  oval(pen, xy(170.0, -1.5), 14.0, 5.5, "#e4e9f0")
}

// The balloon floats above and ahead of him, as far as the stage allows.
pub fn draw_speech(pen: Pen, text: Str, head: Vector) {
  pen.font = "italic 600 23px {serif}"
  half_width = pen.measure_text(text).width / 2.0 + 18.0
  center = xy(min(head.x + 84.0 + half_width, 380.0 - half_width), max(head.y - 175.0, -620.0))
  root = xy(
    (head.x + 60.0).clamp(center.x - half_width + 44.0, center.x + half_width - 44.0),
    center.y + 18.0,
  )
  tail = [
    root - xy(12.0, 0.0),
    root.toward(head, 42.0 / root.distance_to(head)),
    root + xy(12.0, 0.0),
  ]
  patch(pen, tail, white, outline: 2.5)
  pen.begin_path()
  pen.round_rect(center.x - half_width, center.y - 24.0, half_width * 2.0, 48, 22)
  stroke(pen, ink, 5.0)
  fill(pen, white)
  patch(pen, tail, white, outline: 0.0)
  write(pen, text, center, ink)
}
