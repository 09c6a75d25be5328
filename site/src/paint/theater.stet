// The stage behind him. It never moves, so it's painted only when the canvas changes size.
import browser
import ../shape/camera { Camera, least_width }
import ../shape/vector { xy }
import ./brush { Pen, brass, cutout, line, oval, placed }

const wall_foot = -78.0

pub fn draw_theater(pen: Pen, camera: Camera) {
  draw_wall(pen, camera)
  draw_boards(pen, camera)
  draw_spotlight(pen, camera)
  draw_curtains(pen, camera)
}

fn draw_wall(pen: Pen, camera: Camera) {
  (corner, size) = (camera.top_left(), camera.extent())
  pen.fill_style = "#2f6f6c"
  pen.fill_rect(corner.x, corner.y, size.x, size.y)
  for stripe in -24..24 {
    x = F64(stripe) * 76.0
    pen.fill_style = "rgb(255 255 255 / 0.045)"
    pen.fill_rect(x, corner.y, 38, size.y)
    for row in 0..14 {
      placed(
        pen,
        xy(x + 57.0, -250.0 - F64(row) * 84.0 - F64(stripe.floor_mod(2)) * 42.0),
        0.0,
        () => {
          cutout(
            pen,
            "M0 -11 Q2 -2 8 0 Q2 2 0 11 Q-2 2 -8 0 Q-2 -2 0 -11",
            "rgb(242 193 78 / 0.2)",
            outline: 0.0,
          )
        },
      )
    }
  }

  pen.fill_style = "#245452"
  pen.fill_rect(corner.x, -200, size.x, 200)
  line(pen, [xy(corner.x, -200.0), xy(corner.x + size.x, -200.0)], "#4c8a82", 7.0)
  pen.stroke_style = "rgb(0 0 0 / 0.16)"
  pen.line_width = 3
  for panel in -12..12 { pen.stroke_rect(F64(panel) * 152.0 + 14.0, -178, 124, 78) }
}

fn draw_boards(pen: Pen, camera: Camera) {
  (corner, size) = (camera.top_left(), camera.extent())
  pen.fill_style = "#9a6238"
  pen.fill_rect(corner.x, wall_foot, size.x, size.y)
  for board in -30..30 {
    x = F64(board) * 62.0
    line(pen, [xy(x + 40.0, wall_foot), xy(x * 1.9 + 40.0, 260.0)], "rgb(60 28 12 / 0.35)", 2.0)
  }

  line(pen, [xy(corner.x, wall_foot), xy(corner.x + size.x, wall_foot)], "#3a2318", 6.0)
}

fn draw_spotlight(pen: Pen, camera: Camera) {
  (corner, size) = (camera.top_left(), camera.extent())
  glow = pen.create_radial_gradient(40, -330, 120, 40, -330, 760)
  glow.add_color_stop(0, "rgb(255 240 190 / 0.72)")
  glow.add_color_stop(0.34, "rgb(255 232 170 / 0.5)")
  glow.add_color_stop(0.37, "rgb(255 225 160 / 0.08)")
  glow.add_color_stop(1, "rgb(16 4 16 / 0.6)")
  pen.fill_style = glow
  pen.fill_rect(corner.x, corner.y, size.x, size.y)
  oval(pen, xy(40.0, -8.0), 300.0, 46.0, "rgb(255 232 170 / 0.28)")
}

// The curtains hang at the edges of whatever is in view, and stay clear of the gentleman.
fn draw_curtains(pen: Pen, camera: Camera) {
  (corner, size) = (camera.top_left(), camera.extent())
  width = (size.x - least_width) / 2.0 + 46.0
  for side in [0.0, 1.0] {
    placed(pen, corner + xy(side * size.x, 0.0), 0.0, () => {
      pen.scale(1.0 - 2.0 * side, 1.0)
      draw_drape(pen, min(width, 190.0), 10.0 - corner.y)
    })
  }

  swags = (size.x / 150.0).round().to_int_clamped(1, 40)
  half = size.x / F64(swags) / 2.0
  for swag in 0..swags {
    center = corner + xy(half * F64(2 * swag + 1), -4.0)
    oval(pen, center, half + 8.0, 39.0, brass)
    oval(pen, center, half + 6.0, 34.0, "#8c1c2b")
    oval(pen, center, half - 8.0, 20.0, "#a52735")
  }
}

fn draw_drape(pen: Pen, width: F64, height: F64) {
  tie = height * 0.66
  for fold in 0..6 {
    top = width * (1.0 - F64(fold) / 6.0)
    path = "M0 0 H{top} Q{top} {tie * 0.7} {top * 0.36} {tie} Q{top * 0.62} {tie + 70.0} {top * 0.62} {height} H0 Z"
    cutout(
      pen,
      path,
      if fold % 2 == 0 { "#a52735" } else { "#7d1827" },
      outline: if fold == 0 { 2.0 } else { 0.0 },
    )
  }

  line(pen, [xy(0.0, tie + 8.0), xy(width * 0.37, tie)], brass, 9.0)
}
