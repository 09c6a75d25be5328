// The gentleman's head and hat.
import browser
import math { pi }
import ../shape/figure { Figure }
import ../shape/vector { Vector, eased, heading, xy }
import ../show/mood { Mood }
import ./brush { Pen, brass, cutout, disc, fill, flourish, ink, oval, placed, ring, stroke, white }

const whiskers = "#e9e4dc"
const near_eye = xy(8.0, -12.0)
const far_eye = xy(38.0, -13.0)

pub fn draw_head(pen: Pen, figure: Figure, mood: Mood, seconds: F64) {
  on_head(pen, figure, () => {
    draw_collar(pen)
    draw_face(pen, mood)
    draw_eyes(pen, mood, seconds)
    draw_moustache(pen, mood)
    draw_sweat(pen, mood, seconds)
    hop = mood.hat.offset.abs()
    placed(pen, xy(-2.0, -44.0 - hop), -0.1 - mood.hat.offset * 0.012, () => draw_hat(pen))
  })
}

fn on_head(pen: Pen, figure: Figure, draw: fn()) {
  placed(pen, figure.head(), figure.head_angle(), () => {
    pen.scale(1.12, 1.12)
    draw()
  })
}

fn draw_collar(pen: Pen) {
  cutout(pen, "M-38 24 L-36 48 Q0 62 40 50 L42 28 Z", white, outline: 2.5)
}

fn draw_face(pen: Pen, mood: Mood) {
  skin = complexion(mood)
  cutout(pen, "M-44 -14 C-46 -66 50 -66 52 -16 C66 10 58 46 12 48 C-30 50 -52 22 -44 -14 Z", skin)
  oval(pen, xy(-4.0, 12.0), 13.0, 10.0, "rgb(226 60 70 / {0.25 + 0.5 * mood.shame})")
  cutout(
    pen,
    "M-44 -34 Q-30 -40 -22 -34 Q-24 -14 -16 0 Q-14 18 -28 20 Q-50 14 -50 -8 Z",
    whiskers,
    outline: 1.5,
  )
  cutout(pen, "M-32 -10 C-46 -22 -54 2 -36 8 Z", skin, outline: 2.0)
  cutout(pen, "M30 54 L10 44 L10 68 Z M30 54 L52 42 L52 66 Z", "#c8352f", outline: 2.0)
  disc(pen, xy(30.0, 55.0), 5.0, "#c8352f", outline: 2.0)
}

// He goes red with effort.
fn complexion(mood: Mood) -> Text {
  "rgb(246 {197.0 - 62.0 * mood.effort} {160.0 - 42.0 * mood.effort})"
}

// His lids droop while he's composed. A shock widens his eyes, and shame turns them behind him.
fn draw_eyes(pen: Pen, mood: Mood, seconds: F64) {
  alarm = max(eased(mood.shock * 2.0), mood.effort * 0.6)
  is_blinking = alarm < 0.3 and seconds.floor_mod(4.3) > 4.17
  droop = if is_blinking { 1.0 } else { 0.5 * (1.0 - max(alarm, mood.shame * 0.6)) }
  radius = 8.0 + 3.0 * alarm
  for (center, side) in [(near_eye, -1.0), (far_eye, 1.0)] {
    disc(pen, center, radius, white, outline: 1.6)
    disc(pen, center + xy(2.5 - 6.5 * mood.shame, 1.5), 3.6 - alarm, ink)
    draw_lid(pen, center, radius, droop, complexion(mood))
    brow = center + xy(0.0, -13.0 - 5.0 * alarm)
    placed(pen, brow, side * (0.45 * max(mood.effort, mood.shame) - 0.1), () => {
      cutout(pen, "M-10 1 Q0 -8 10 1 Q0 0 -10 1 Z", whiskers, outline: 1.5)
    })
  }
}

fn draw_lid(pen: Pen, center: Vector, radius: F64, droop: F64, color: Str) {
  if droop < 0.05 { return }
  spread = (1.0 - 1.98 * droop).acos()
  pen.begin_path()
  pen.arc(center.x, center.y, radius, -pi / 2.0 - spread, -pi / 2.0 + spread)
  pen.close_path()
  fill(pen, color)
  stroke(pen, ink, 1.5)
}

fn draw_moustache(pen: Pen, mood: Mood) {
  gasp = eased(mood.shock * 2.0)
  if gasp > 0.0 {
    oval(pen, xy(28.0, 31.0), 8.0 * gasp, 10.0 * gasp, "#5a1420")
  }

  half = "M0 -4 C12 -12 24 2 34 -2 Q42 -6 40 -14 C52 4 30 20 12 13 Q2 9 0 4 Z"
  for side in [-1.0, 1.0] {
    placed(pen, xy(29.0, 17.0), side * (0.35 * mood.shame * (1.0 - gasp) - 0.12 * gasp), () => {
      pen.scale(side, 1.0)
      cutout(pen, half, whiskers, outline: 1.8)
    })
  }

  disc(pen, xy(30.0, 3.0), 11.0, "#ef9f86", outline: 2.0)
}

// The monocle drops out while the shorts are on show, and dangles straight down from his collar.
pub fn draw_monocle(pen: Pen, figure: Figure, mood: Mood, seconds: F64) {
  pin = xy(2.0, 52.0)
  dangling = pin + heading(pi - figure.head_angle() - 0.3 + 0.2 * (seconds * 4.0).sin()) * 46.0
  center = near_eye.toward(dangling, eased(mood.shame))
  sag = center.toward(pin, 0.5) + xy(-34.0 * (1.0 - mood.shame), 0.0)
  rim = center.toward(sag, 14.0 / max(center.distance_to(sag), 14.0))
  on_head(pen, figure, () => {
    flourish(pen, "M{pin.x} {pin.y} Q{sag.x} {sag.y} {rim.x} {rim.y}", "#b5842a", 1.5)
    disc(pen, center, 14.0, "rgb(220 240 255 / 0.25)")
    ring(pen, center, 14.0, ink, 5.0)
    ring(pen, center, 14.0, brass, 2.6)
  })
}

fn draw_sweat(pen: Pen, mood: Mood, seconds: F64) {
  if mood.effort < 0.6 { return }
  for drop in 0..3 {
    flight = (seconds * 1.5 + F64(drop) / 3.0).floor_mod(1.0)
    angle = 1.15 + 0.22 * F64(drop) + 0.3 * flight
    placed(pen, heading(angle) * (66.0 + 36.0 * flight), angle + pi, () => {
      pen.global_alpha = 1.0 - flight * flight
      cutout(pen, "M0 -8 Q7 4 0 5 Q-7 4 0 -8 Z", "#bfe6ff", outline: 1.0)
    })
  }
}

fn draw_hat(pen: Pen) {
  cutout(pen, "M-32 0 Q-30 -36 -39 -66 Q2 -78 43 -66 Q34 -36 36 0 Z", "#2b2230")
  cutout(pen, "M-31 -4 L-31 -20 Q2 -15 35 -20 L35 -4 Z", "#8e2f4f", outline: 0.0)
  flourish(pen, "M24 -28 Q24 -46 29 -61", "rgb(255 255 255 / 0.28)", 5.0)
  cutout(pen, "M-56 -8 Q2 4 60 -8 Q62 4 40 7 Q2 12 -36 7 Q-58 4 -56 -8 Z", "#2b2230")
}
