// The few strokes that every picture here is made of.
import browser
import math { tau }
import ../shape/vector { Vector }

pub type Pen = CanvasRenderingContext2D

pub const ink = "#23141c"
pub const white = "#fffaf0"
pub const brass = "#f2c14e"

pub const serif =
  `"Iowan Old Style", "Palatino Linotype", Palatino, Georgia, "Liberation Serif", serif`

pub fn trace(pen: Pen, points: [Vector]) {
  pen.begin_path()
  for point in points { pen.line_to(point.x, point.y) }
}

pub fn stroke(pen: Pen, color: Str, width: F64) {
  pen.stroke_style = color
  pen.line_width = width
  pen.stroke()
}

pub fn fill(pen: Pen, color: Str) {
  pen.fill_style = color
  pen.fill()
}

pub fn line(pen: Pen, points: [Vector], color: Str = ink, width: F64 = 3.0) {
  trace(pen, points)
  stroke(pen, color, width)
}

// A filled shape. Its outline is drawn first, so the fill hides wherever a fold crosses itself.
pub fn patch(pen: Pen, points: [Vector], color: Str, outline: F64 = 3.0) {
  trace(pen, points)
  pen.close_path()
  if outline > 0.0 { stroke(pen, ink, outline * 2.0) }
  fill(pen, color)
}

pub fn disc(pen: Pen, center: Vector, radius: F64, color: Str, outline: F64 = 0.0) {
  pen.begin_path()
  pen.arc(center.x, center.y, radius, 0, tau)
  if outline > 0.0 { stroke(pen, ink, outline * 2.0) }
  fill(pen, color)
}

pub fn ring(pen: Pen, center: Vector, radius: F64, color: Str, width: F64) {
  pen.begin_path()
  pen.arc(center.x, center.y, radius, 0, tau)
  stroke(pen, color, width)
}

// The part of a ring between two angles.
pub fn curl(pen: Pen, center: Vector, radius: F64, from: F64, to: F64, color: Str, width: F64) {
  pen.begin_path()
  pen.arc(center.x, center.y, radius, from, to)
  stroke(pen, color, width)
}

pub fn oval(pen: Pen, center: Vector, half_width: F64, half_height: F64, color: Str) {
  pen.begin_path()
  pen.ellipse(center.x, center.y, half_width, half_height, 0, 0, tau)
  fill(pen, color)
}

// A filled shape that doesn't bend, written as an SVG path.
pub fn cutout(pen: Pen, path: Str, color: Str, outline: F64 = 3.0) {
  shape = Path2D(path)
  if outline > 0.0 {
    pen.stroke_style = ink
    pen.line_width = outline * 2.0
    pen.stroke(shape)
  }

  pen.fill_style = color
  pen.fill(shape)
}

pub fn flourish(pen: Pen, path: Str, color: Str = ink, width: F64 = 3.0) {
  pen.stroke_style = color
  pen.line_width = width
  pen.stroke(Path2D(path))
}

// Draws with the origin moved to `origin`, and turned by `angle`.
pub fn placed(pen: Pen, origin: Vector, angle: F64, draw: fn()) {
  pen.save()
  pen.translate(origin.x, origin.y)
  pen.rotate(angle)
  draw()
  pen.restore()
}

// Draws only inside an outline.
pub fn inside(pen: Pen, outline: [Vector], draw: fn()) {
  pen.save()
  trace(pen, outline)
  pen.clip()
  draw()
  pen.restore()
}

// Darkens the edges that face away from the spotlight, which makes a flat shape look stuffed.
pub fn plump(pen: Pen, outline: [Vector], depth: F64) {
  inside(pen, outline, () => {
    trace(pen, outline.map(point => point + Vector { x: depth * 0.7, y: -depth }))
    pen.rect(-2000, -2000, 4000, 4000)
    pen.fill_style = "rgb(25 10 40 / 0.2)"
    pen.fill(:evenodd)
  })
}

// Writes in the pen's font, centered on a point, and squeezed if it's wider than `widest`.
pub fn write(
  pen: Pen,
  text: Str,
  center: Vector,
  color: Str,
  outline: F64 = 0.0,
  widest: F64 = 1000.0,
) {
  pen.text_align = :center
  pen.text_baseline = :middle
  if outline > 0.0 {
    pen.stroke_style = ink
    pen.line_width = outline * 2.0
    pen.stroke_text(text, center.x, center.y, max_width: widest)
  }

  pen.fill_style = color
  pen.fill_text(text, center.x, center.y, max_width: widest)
}
