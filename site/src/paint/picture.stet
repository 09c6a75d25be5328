// One frame of the show, painted from back to front.
import browser
import ../rules/pattern { Place }
import ../shape/camera { Camera }
import ../shape/figure { Figure }
import ../shape/vector { xy }
import ../show/scene { Scene }
import ./body
import ./brush { Pen, oval }
import ./head
import ./props
import ./seams
import ./shown_seam { ShownSeam }

// Wipes a canvas, gives it the screen's sharpness, and has its pen draw in the stage's units.
pub fn fresh_pen(canvas: HTMLCanvasElement, camera: Camera) -> Pen? {
  sharpness = min(window.device_pixel_ratio, 2.0)
  width = (camera.width * sharpness).round().to_int_clamped(1, 8192)
  height = (camera.height * sharpness).round().to_int_clamped(1, 8192)
  if canvas.width != width { canvas.width = width }
  if canvas.height != height { canvas.height = height }

  pen = try canvas.get_context("2d")
  pen.reset_transform()
  pen.clear_rect(0, 0, width, height)
  pen.scale(camera.zoom() * sharpness, camera.zoom() * sharpness)
  pen.translate(-camera.top_left().x, -camera.top_left().y)
  pen.line_cap = :round
  pen.line_join = :round
  pen
}

pub fn draw_scene(pen: Pen, scene: Scene) {
  props.draw_gong(pen, scene.seconds - (scene.gong_rung_at else -60.0))
  if scene.routine == :sixpence { props.draw_sixpence(pen) }
  draw_gentleman(pen, scene)
  for button in scene.lost_buttons { props.draw_lost_button(pen, button) }
  props.draw_fuss(pen, scene.fuss)
  if scene.mood.words() is some(text) { props.draw_speech(pen, text, scene.figure().head()) }
}

fn draw_gentleman(pen: Pen, scene: Scene) {
  figure = scene.figure()
  oval(pen, xy(20.0 + figure.head().x * 0.2, -4.0), 135.0, 17.0, "rgb(40 16 8 / 0.3)")
  body.draw_far_side(pen, figure)
  body.draw_seat(pen, figure)
  body.draw_near_leg(pen, figure.leg)
  draw_seam(pen, scene, figure, :leg)
  draw_seam(pen, scene, figure, :seat)
  body.draw_waistcoat(pen, figure.trunk)
  draw_seam(pen, scene, figure, :waistcoat)
  body.draw_jacket(pen, figure.trunk)
  draw_seam(pen, scene, figure, :back)
  head.draw_head(pen, figure, scene.mood, scene.seconds)
  body.draw_near_arm(pen, figure.arm)
  draw_seam(pen, scene, figure, :sleeve)
  head.draw_monocle(pen, figure, scene.mood, scene.seconds)
}

fn draw_seam(pen: Pen, scene: Scene, figure: Figure, place: Place) {
  seam = scene.suit.seam(place)
  widths = scene.gaps.along(place)
  seams.draw_seam(pen, ShownSeam { figure, place, seam, widths, seconds: scene.seconds })
}
