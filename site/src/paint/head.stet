// The gentleman's head and hat.
import browser
import ../shape/figure { Figure }
import ../shape/vector { Vector, xy }
import ./brush { Pen, brass, cutout, disc, flourish, ink, oval, placed, ring, white }

const skin = "#f6c5a0"
const whiskers = "#e9e4dc"

pub fn draw_head(pen: Pen, figure: Figure) {
  placed(pen, figure.head(), figure.head_angle(), () => {
    pen.scale(1.12, 1.12)
    draw_collar(pen)
    draw_face(pen)
    draw_eye(pen, xy(8.0, -12.0))
    draw_eye(pen, xy(38.0, -13.0))
    ring(pen, xy(8.0, -12.0), 14.0, brass, 3.0)
    draw_moustache(pen)
    placed(pen, xy(-2.0, -42.0), -0.1, () => draw_hat(pen))
  })
}

fn draw_collar(pen: Pen) {
  cutout(pen, "M-38 24 L-36 48 Q0 62 40 50 L42 28 Z", white, outline: 2.5)
}

fn draw_face(pen: Pen) {
  cutout(pen, "M-44 -14 C-46 -66 50 -66 52 -16 C66 10 58 46 12 48 C-30 50 -52 22 -44 -14 Z", skin)
  oval(pen, xy(-4.0, 12.0), 13.0, 10.0, "rgb(226 80 80 / 0.3)")
  cutout(
    pen,
    "M-44 -34 Q-30 -40 -22 -34 Q-24 -14 -16 0 Q-14 18 -28 20 Q-50 14 -50 -8 Z",
    whiskers,
    outline: 1.5,
  )
  cutout(pen, "M-32 -10 C-46 -22 -54 2 -36 8 Z", skin, outline: 2.0)
  cutout(pen, "M30 54 L10 44 L10 68 Z M30 54 L52 42 L52 66 Z", "#c8352f", outline: 2.0)
  disc(pen, xy(30.0, 55.0), 5.0, "#c8352f", outline: 2.0)
}

fn draw_eye(pen: Pen, center: Vector) {
  disc(pen, center, 8.0, white, outline: 1.6)
  disc(pen, center + xy(2.0, 1.0), 3.2, ink)
}

fn draw_moustache(pen: Pen) {
  half = "M0 -4 C12 -12 24 2 34 -2 Q42 -6 40 -14 C52 4 30 20 12 13 Q2 9 0 4 Z"
  for side in [-1.0, 1.0] {
    placed(pen, xy(29.0, 17.0), 0.0, () => {
      pen.scale(side, 1.0)
      cutout(pen, half, whiskers, outline: 1.8)
    })
  }

  disc(pen, xy(30.0, 3.0), 11.0, "#ef9f86", outline: 2.0)
}

fn draw_hat(pen: Pen) {
  cutout(pen, "M-32 0 Q-30 -36 -39 -66 Q2 -78 43 -66 Q34 -36 36 0 Z", "#2b2230")
  cutout(pen, "M-31 -4 L-31 -20 Q2 -15 35 -20 L35 -4 Z", "#8e2f4f", outline: 0.0)
  flourish(pen, "M24 -28 Q24 -46 29 -61", "rgb(255 255 255 / 0.28)", 5.0)
  cutout(pen, "M-56 -8 Q2 4 60 -8 Q62 4 40 7 Q2 12 -36 7 Q-58 4 -56 -8 Z", "#2b2230")
}
