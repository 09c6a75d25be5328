// These look into every gap in every frame, for anything more than stuffing, shirt and shorts.
import test_tabs { BrowserTab, TestColor, css, wait }
import ../helpers { canvas, click_needle, open_show, replay_button, strike }
import ../rules/pattern { Spot, all_spots }
import ../rules/pose { Pose, back_and_reaching, utmost }
import ../shape/vector { Vector, heading, xy }
import ../show/needle { spots_along }
import ../show/show { Show }

with test_tabs

// The helpers give a page five frames a second.
const frame = 200ms
const ticks_in_a_frame = 24

// A point that was well inside a rip, and whether what's meant to be there showed. An arm or a word
// may be in front of it.
data Glimpse { place: Place, is_at_rim: Bool, is_as_meant: Bool }

// The page, and a twin of its show that's given the same moves and so knows where the gaps are.
type Watch { tab: BrowserTab, camera: Camera, twin: Show, glimpses: List<Glimpse> = [] }

fn Watch.new() -> Watch {
  tab = open_show()
  tab.click("New suit")
  box = tab.bounding_box(canvas)
  Watch { tab, camera: Camera { width: box.width, height: box.height }, twin: Show() }
}

fn Watch.strike(edit self, pose: Pose, frames: Int) {
  strike(@tab, pose, 0s)
  @twin.hold(pose)
  for _ in 0..frames {
    wait(frame)
    for _ in 0..ticks_in_a_frame { @twin.tick() }
    expect @tab.count(css(".gauge .broken")) == @twin.man.suit.broken_count()
    for spot in all_spots() { @look_across(spot) }
  }
}

fn Watch.sew(edit self, spot: Spot) {
  figure = @twin.figure()
  point = figure.position_of(spot)
  @tab.click("Sew")
  click_needle(@tab, point)
  @tab.click("Pull")
  @twin.sew(spots_along(figure, point, point), :elastic)
}

fn Watch.color_at(self, point: Vector) -> TestColor {
  pixel = @camera.to_pixel(point)
  @tab.color_at(canvas, pixel.x, pixel.y)
}

// Where red meets white, a pixel or two is blended to pink. Skin is a patch of one color.
fn Watch.is_bare_at(self, point: Vector) -> Bool {
  color = @color_at(point)
  steps = [xy(1.0, 0.0), xy(0.0, 1.0), xy(1.0, 1.0)]
  is_skin(color) and steps.all(step => @color_at(point + step / @camera.zoom()) == color)
}

// Looks from just outside one edge of the gap to just outside the other. The line drifts from frame
// to frame, so that it falls between stitches too.
fn Watch.look_across(edit self, spot: Spot) {
  figure = @twin.figure()
  width = @twin.gaps.along(spot.place)[spot.at]
  along = spot.along() + 0.4 * (@twin.seconds * 11.0).sin() / F64(spot.place.count)
  is_wide = width > 10.0 and not @twin.man.suit.at(spot).is_holding()
  shares: List<F64> = if is_wide {
    [-1.15, -0.95, -0.75, -0.3, 0.3, 0.75, 0.95, 1.15]
  } else {
    [-0.9, 0.0, 0.9]
  }

  for share in shares {
    point = figure.on_seam(spot.place, along, share * width)
    color = @color_at(point)
    expect not (is_skin(color) and @is_bare_at(point)) or point.distance_to(figure.head()) < 70.0
    if share.abs() < 1.0 { expect color.a == 255 }
    if is_wide and share.abs() < 0.8 {
      is_as_meant = meant_behind(spot.place).has((color.r, color.g, color.b))
      @glimpses.push(Glimpse { place: spot.place, is_at_rim: share.abs() > 0.5, is_as_meant })
    }
  }
}

// Whether over a third of the looks into each rip saw what they should, at its middle and its rim.
fn Watch.has_seen_into(self, places: [Place]) -> Bool {
  every place in places {
    every is_at_rim in [false, true] {
      glimpses = @glimpses.filter(it => it.place == place and it.is_at_rim == is_at_rim)
      3 * glimpses.count(it => it.is_as_meant) > glimpses.size
    }
  }
}

fn meant_behind(place: Place) -> List<(Int, Int, Int)> {
  match place {
    :seat | :leg => [(255, 250, 240), (224, 48, 60)]
    :back | :sleeve => [(244, 241, 228), (196, 190, 168)]
    :waistcoat => [(213, 230, 245), (134, 174, 214)]
  }
}

// This covers every shade that he goes, from calm to red with effort.
fn is_skin(color: TestColor) -> Bool {
  (color.r - 246).abs() <= 12 and 125 <= color.g <= 210 and 12 <= color.g - color.b <= 50
}

test "these tests would know his skin, calm or flushed" {
  var watch = Watch()
  watch.strike(each(Pose {}, Pose { bow: 0.6 }), 5)
  figure = watch.twin.figure()
  expect watch.is_bare_at(figure.head() + heading(figure.head_angle() + 3.7) * 38.0)
}

test "a seat that's partly ripped and then partly mended shows only shorts" {
  set_time_limit(3m)
  var watch = Watch()
  watch.strike(Pose { bow: 0.65 }, 20)
  expect watch.twin.man.suit.broken_count() == 5
  watch.sew(Spot { place: :seat, at: 5 })
  watch.strike(Pose { squat: 0.4 }, 3)
  expect watch.twin.man.suit.broken_count() == 4
  watch.strike(Pose { bow: 1.0, squat: 1.0 }, 8)
  expect watch.has_seen_into([:seat])
}

test "nothing more shows as he's flung about, with every seam ripping, gaping and being mended" {
  set_time_limit(3m)
  var watch = Watch()
  watch.strike(utmost, 16)
  watch.strike(back_and_reaching, 10)
  expect watch.twin.man.suit.broken_count() == all_spots().size

  // He has no time to settle in any of these.
  for bow in [1.0, -1.0] {
    for (squat, reach) in [(0.0, 0.0), (1.0, 1.0), (0.0, 1.0), (1.0, 0.0)] {
      watch.strike(Pose { bow, squat, reach }, 2)
    }
  }

  watch.strike(Pose {}, 3)
  for spot in all_spots().filter(spot => spot.at % 4 == 2) { watch.sew(spot) }
  watch.strike(Pose { bow: 0.3 }, 2)
  expect 0 < watch.twin.man.suit.broken_count() < all_spots().size
  watch.strike(utmost, 4)

  // The gaps take a moment to close.
  watch.tab.click("Resew seat")
  watch.twin.sew(Place.seat.spots(), :elastic)
  watch.strike(Pose {}, 2)
  expect watch.has_seen_into(Place.all)
}

test "a replay shows each snap as it was, and nothing more than shorts, though he's since been mended" {
  set_time_limit(3m)
  var watch = Watch()
  var moments = List<Show>()
  pose = utmost
  strike(watch.tab, pose, 4s)
  watch.twin.hold(pose)
  for _ in 0..480 {
    watch.twin.tick()
    if watch.twin.snap?.run.place == :leg { moments.push(watch.twin) }
  }

  strike(watch.tab, Pose {}, 2s)
  watch.tab.click("Mend {watch.twin.man.suit.broken_count()} with elastic")
  watch.tab.click(replay_button(watch.tab, "Trouser leg"))
  expect moments.size == 10
  for moment in moments {
    watch.tab.click("Next snap")
    wait(frame)
    box = watch.tab.bounding_box(canvas)
    watch.camera = Camera { width: box.width, height: box.height }
    watch.twin = moment
    expect watch.tab.count(css(".gauge .broken")) == moment.man.suit.broken_count()
    for spot in all_spots() { watch.look_across(spot) }
  }

  expect watch.has_seen_into([:seat, :back])
}
