// The gentleman's clothes, piece by piece. Each piece is laid out flat, and bent by its limb.
import browser
import ../shape/curve { through }
import ../shape/figure { Figure }
import ../shape/limb { Limb }
import ../shape/vector { Vector, xy }
import ./brush { Pen, brass, cutout, flourish, inside, line, patch, placed, plump, white }

const jacket_blue = "#33477a"
const far_jacket_blue = "#26355e"
const trouser_gray = "#6c6a7c"
const far_trouser_gray = "#535163"
const waistcoat_plum = "#8e2f4f"

const seat_piece = through([
  (-96.0, 110.0), (-116.0, 66.0), (-124.0, 16.0), (-106.0, -36.0), (-54.0, -68.0), (14.0, -66.0),
  (78.0, -40.0), (116.0, 8.0), (126.0, 70.0),
])

const jacket_piece = through([
  (-22.0, 258.0), (-64.0, 238.0), (-96.0, 190.0), (-111.0, 136.0), (-116.0, 88.0),
])
  + through([
    (-116.0, 88.0), (-64.0, 74.0), (-6.0, 68.0), (40.0, 78.0), (62.0, 124.0), (56.0, 190.0),
    (26.0, 250.0),
  ])

const waistcoat_piece = through([(20.0, 240.0), (52.0, 214.0), (74.0, 200.0), (86.0, 222.0)])
  + through([(86.0, 222.0), (118.0, 176.0), (137.0, 120.0), (138.0, 72.0), (127.0, 36.0)])
  + through([(127.0, 36.0), (114.0, 34.0), (101.0, 38.0)])
  + through([(101.0, 38.0), (84.0, 22.0), (44.0, 44.0), (-10.0, 62.0), (-10.0, 150.0)])

const shirt_piece =
  through([(0.0, 256.0), (48.0, 252.0), (84.0, 226.0), (96.0, 190.0), (30.0, 180.0)])

const lapel_piece = through([(-20.0, 258.0), (4.0, 232.0), (26.0, 214.0)])
  + [xy(34.0, 218.0), xy(26.0, 200.0)]
  + through([(26.0, 200.0), (42.0, 164.0), (63.0, 134.0)])
  + through([(63.0, 134.0), (56.0, 190.0), (26.0, 250.0)])

const leg_back = through([(-23.0, 34.0), (-33.0, 80.0), (-45.0, 140.0), (-47.0, 190.0)])
const leg_front = through([(47.0, 190.0), (44.0, 140.0), (33.0, 80.0), (23.0, 34.0)])

const leg_piece = leg_back
  + through([(-47.0, 190.0), (-32.0, 226.0), (0.0, 236.0), (32.0, 226.0), (47.0, 190.0)])
  + leg_front

const sleeve_piece = through([
  (-19.0, 128.0), (-26.0, 84.0), (-32.0, 34.0), (-28.0, -8.0), (0.0, -28.0), (28.0, -8.0),
  (32.0, 34.0), (26.0, 84.0), (19.0, 128.0),
])

pub fn draw_far_side(pen: Pen, figure: Figure) {
  draw_arm(pen, figure.far_arm, far_jacket_blue)
  draw_foot(pen, figure.far_leg)
  patch(pen, figure.far_leg.bend(leg_piece), far_trouser_gray)
}

pub fn draw_seat(pen: Pen, figure: Figure) {
  // The leg's outline goes under the seat, so that the two read as one pair of trousers.
  draw_foot(pen, figure.leg)
  patch(pen, figure.leg.bend(leg_piece), trouser_gray)

  outline = figure.trunk.bend(seat_piece)
  patch(pen, outline, trouser_gray)
  inside(pen, outline, () => {
    for step in -5..=5 {
      x = F64(step) * 21.0
      draw_pinstripe(pen, figure.trunk, [
        (x * 0.9, 110.0),
        (x * 1.1, 30.0),
        (x * 0.9, -34.0),
        (x * 0.4, -74.0),
      ])
    }
  })

  plump(pen, outline, 13.0)
}

pub fn draw_near_leg(pen: Pen, leg: Limb) {
  outline = leg.bend(leg_piece)
  line(pen, leg.bend(leg_back[..14]), width: 6.0)
  line(pen, leg.bend(leg_front), width: 6.0)
  patch(pen, outline, trouser_gray, outline: 0.0)
  for x in [-32.0, -16.0, 16.0, 32.0] {
    draw_pinstripe(pen, leg, [(x * 0.5, 35.0), (x * 0.75, 80.0), (x, 140.0), (x, 222.0)])
  }
}

fn draw_pinstripe(pen: Pen, limb: Limb, points: [(F64, F64)]) {
  line(pen, limb.bend(through(points)), "rgb(255 255 255 / 0.2)", 1.3)
}

// The trousers are too short as well, so there's a good deal of sock.
fn draw_foot(pen: Pen, leg: Limb) {
  patch(
    pen,
    leg.bend([xy(-13.0, -6.0), xy(-17.0, 44.0), xy(17.0, 44.0), xy(13.0, -6.0)]),
    "#e0a030",
  )
  for y in [12.0, 24.0] {
    line(pen, leg.bend([xy(-13.0, y), xy(13.0, y)]), waistcoat_plum, 4.0)
  }

  placed(pen, leg.root(), 0.0, () => {
    cutout(pen, "M-20 4 L-22 24 H-2 L2 20 L12 24 H60 Q72 22 66 12 Q58 2 22 2 Z", "#2b2230")
    cutout(pen, "M-16 -5 H15 Q18 4 32 7 Q26 17 12 16 L-20 14 Z", white, outline: 2.0)
    flourish(pen, "M44 8 Q54 8 59 13", "rgb(255 255 255 / 0.5)", 2.5)
  })
}

pub fn draw_waistcoat(pen: Pen, trunk: Limb) {
  patch(pen, trunk.bend(shirt_piece), white)
  outline = trunk.bend(waistcoat_piece)
  patch(pen, outline, waistcoat_plum)
  plump(pen, outline, 11.0)
  watch_chain = through([(56.0, 92.0), (68.0, 68.0), (84.0, 66.0), (96.0, 84.0)])
  line(pen, trunk.bend(watch_chain), brass, 2.2)
}

pub fn draw_jacket(pen: Pen, trunk: Limb) {
  outline = trunk.bend(jacket_piece)
  patch(pen, outline, jacket_blue)
  plump(pen, outline, 12.0)
  line(pen, trunk.bend(through([(-34.0, 108.0), (0.0, 102.0), (34.0, 106.0)])), width: 2.5)
  patch(pen, trunk.bend(lapel_piece), far_jacket_blue, outline: 1.5)
}

pub fn draw_near_arm(pen: Pen, arm: Limb) { draw_arm(pen, arm, jacket_blue) }

const glove = "M-13 0 Q-22 -14 -20 -30 Q-18 -42 -10 -38 Q-4 -48 3 -40 Q13 -44 14 -30 L15 -24 Q28 -28 27 -17 Q22 -6 13 0 Z"

fn draw_arm(pen: Pen, arm: Limb, color: Str) {
  placed(pen, arm.tip(), arm.tip_angle(), () => {
    cutout(pen, glove, white)
    flourish(pen, "M-10 -38 L-8 -26 M3 -40 L3 -27", width: 2.0)
    cutout(pen, "M-16 26 V2 H16 V26 Z", white, outline: 2.5)
    brush.disc(pen, xy(-6.0, 11.0), 3.0, brass, outline: 1.0)
  })

  outline = arm.bend(sleeve_piece)
  patch(pen, outline, color)
  plump(pen, outline, 8.0)
}
