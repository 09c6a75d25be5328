// One frame of the show, painted from back to front.
import browser
import ../rules/pattern { Place }
import ../shape/camera { Camera }
import ../shape/figure { Figure }
import ../shape/vector { xy }
import ../show/show { Show }
import ./body
import ./brush { Pen, oval }
import ./head
import ./props
import ./seams
import ./shown_seam { ShownSeam }

// Wipes a canvas, gives it the screen's sharpness, and has its pen draw in the stage's units.
pub fn fresh_pen(canvas: HTMLCanvasElement, camera: Camera) -> Pen? {
  sharpness = min(window.device_pixel_ratio, 2.0)
  width = (camera.width * sharpness).round().to_int_clamped(1, 8192)
  height = (camera.height * sharpness).round().to_int_clamped(1, 8192)
  if canvas.width != width { canvas.width = width }
  if canvas.height != height { canvas.height = height }

  pen = try canvas.get_context("2d")
  pen.reset_transform()
  pen.clear_rect(0, 0, width, height)
  pen.scale(camera.zoom() * sharpness, camera.zoom() * sharpness)
  pen.translate(-camera.top_left().x, -camera.top_left().y)
  pen.line_cap = :round
  pen.line_join = :round
  pen
}

pub fn draw_show(pen: Pen, show: Show) {
  props.draw_gong(pen, show.seconds - (show.gong_rung_at else -60.0))
  if show.act?.routine == :sixpence { props.draw_sixpence(pen) }
  draw_gentleman(pen, show)
  for button in show.lost_buttons { props.draw_lost_button(pen, button) }
  props.draw_fuss(pen, show.fuss)
  if show.mood.words() is some(text) { props.draw_speech(pen, text, show.figure().head()) }
}

fn draw_gentleman(pen: Pen, show: Show) {
  figure = show.figure()
  oval(pen, xy(20.0 + figure.head().x * 0.2, -4.0), 135.0, 17.0, "rgb(40 16 8 / 0.3)")
  body.draw_far_side(pen, figure)
  body.draw_seat(pen, figure)
  body.draw_near_leg(pen, figure.leg)
  draw_seam(pen, show, figure, :leg)
  draw_seam(pen, show, figure, :seat)
  body.draw_waistcoat(pen, figure.trunk)
  draw_seam(pen, show, figure, :waistcoat)
  body.draw_jacket(pen, figure.trunk)
  draw_seam(pen, show, figure, :back)
  head.draw_head(pen, figure, show.mood, show.seconds)
  body.draw_near_arm(pen, figure.arm)
  draw_seam(pen, show, figure, :sleeve)
  head.draw_monocle(pen, figure, show.mood, show.seconds)
}

fn draw_seam(pen: Pen, show: Show, figure: Figure, place: Place) {
  seam = show.man.suit.seam(place)
  widths = show.gaps.along(place)
  seams.draw_seam(pen, ShownSeam { figure, place, seam, widths, seconds: show.seconds })
}
