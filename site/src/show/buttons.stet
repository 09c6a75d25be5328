// Buttons that have come off. They fly, bounce and lie where they land until they're sewn back on.
import ../rules/pattern { Spot }
import ../rules/thread { Thread }
import ../shape/figure { Figure }
import ../shape/vector { Vector, xy }

pub const gong_center = xy(300.0, -520.0)
pub const gong_radius = 50.0

const button_radius = 9.0
const launch_speed = 980.0
const gravity = 1500.0

// They bounce off the wings, so that none is lost from view. On a phone, one may still come to rest
// partly under a control.
const left_wing = -150.0
const right_wing = 375.0

pub type Impact = floor | gong

pub data Button { spot: Spot, thread: Thread, position: Vector, velocity: Vector, angle: F64 = 0.0 }

// A button leaves straight out from his front, so leaning him back aims it higher.
pub fn Button.new(figure: Figure, spot: Spot, thread: Thread) -> Button {
  outward = figure.trunk.at(xy(1.0, 120.0)) - figure.trunk.at(xy(0.0, 120.0))
  velocity = outward * ((launch_speed - 30.0 * F64(spot.at)) / outward.length())
  Button { spot, thread, position: figure.position_of(spot), velocity }
}

// Moves it on, and says what it hit hard enough to be heard.
pub fn Button.fly(edit self, seconds: F64) -> Impact? {
  @velocity.y += gravity * seconds
  @position += @velocity * seconds
  @angle += @velocity.x * seconds / button_radius
  if not left_wing <= @position.x <= right_wing {
    @position.x = @position.x.clamp(left_wing, right_wing)
    @velocity.x *= -0.45
  }

  if @bounce_off_gong() { return :gong }
  if @bounce_off_floor() { :floor } else { none }
}

fn Button.bounce_off_gong(edit self) -> Bool {
  offset = @position - gong_center
  approach = offset.x * @velocity.x + offset.y * @velocity.y
  if offset.length() > gong_radius or approach >= 0.0 { return false }

  // It drops away in front of the gong, so that it can't come to rest on top.
  is_hard = @velocity.length() > 500.0
  if is_hard { @velocity = offset * (260.0 / offset.length()) }
  is_hard
}

fn Button.bounce_off_floor(edit self) -> Bool {
  // Each has its own spot on the boards, in front of his feet, so that they don't hide each other.
  floor = 6.0 + 6.0 * F64(@spot.at)
  if @position.y < floor { return false }
  is_hard = @velocity.y > 120.0
  @position.y = floor
  @velocity = if is_hard {
    xy(@velocity.x * 0.55, @velocity.y * -0.5)
  } else {
    xy(@velocity.x * 0.98, 0.0)
  }

  is_hard
}
