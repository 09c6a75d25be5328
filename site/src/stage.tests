import test_tabs { BrowserTab, wait }
import ./helpers {
  bars_colored, canvas, color_at, elastic_green, open_show, pixel_of, point_at, stitch, strike,
  tear_to_rags,
}
import ./rules/pattern { Place }
import ./rules/pose { Pose }
import ./shape/figure { Figure }
import ./shape/vector { xy }

with test_tabs

const shorts_white = "#fffaf0"
const polka_red = "#e0303c"
const stuffing_white = "#f4f1e4"
const shirt_blue = "#d5e6f5"
const skin = "#f6c5a0"

// The colors down the middle of a seam, and on either side of it.
fn colors_along(tab: BrowserTab, pose: Pose, place: Place) -> List<Text> {
  figure = Figure(pose)
  List.filled_by(
    21,
    i => color_at(tab, figure.on_seam(place, 0.2 + F64(i) * 0.03, F64(i % 3 - 1) * 6.0)),
  )
}

fn is_like_skin(color: Str) -> Bool {
  [1, 3, 5].all(
    at => (
      (color[at..at + 2].parse_digits(16) else 0) - (skin[at..at + 2].parse_digits(16) else 0)
    ).abs() < 14
  )
}

test "a rip in the seat shows polka dots, and they still show when he stands up" {
  tab = open_show()
  expect not colors_along(tab, Pose {}, :seat).has(shorts_white)
  strike(tab, Pose { bow: 1.0 }, 3s)
  strike(tab, Pose {}, 2s)
  colors = colors_along(tab, Pose {}, :seat)
  expect colors.has(shorts_white) and colors.has(polka_red)
}

test "with every seam gone, there's only stuffing, shirt and shorts to be seen" {
  set_time_limit(2m)
  tab = open_show()
  tear_to_rags(tab)
  for pose in [Pose {}, Pose { bow: 1.0, reach: 1.0 }, Pose { bow: -1.0, squat: 1.0 }] {
    strike(tab, pose, 2s)
    for place in Place.all {
      colors = colors_along(tab, pose, place)
      expect not colors.has("") and not colors.any(is_like_skin)
      if pose == Pose {} { expect colors.has(expected_behind(place)) }
    }
  }

  // His jaw shows that the test would know skin if it saw any.
  strike(tab, Pose {}, 2s)
  expect is_like_skin(color_at(tab, Figure(Pose {}).head() + xy(-20.0, 32.0)))
}

table expected_behind(place: Place) -> Str {
  :seat or :leg    => polka_red
  :back or :sleeve => stuffing_white
  :waistcoat       => shirt_blue
}

// How many points along the front of the stage have something lying on them.
fn litter(tab: BrowserTab) -> Int {
  List
    .filled_by(54, i => color_at(tab, xy(F64(i) * 10.0 - 150.0, 24.0)))
    .count(color => color != "")
}

test "popped buttons leave the waistcoat and lie on the floor, until they're sewn back on" {
  set_time_limit(2m)
  button = stitch(:waistcoat, 3)
  tab = open_show()
  strike(tab, Pose { bow: -1.0 }, 2s)
  strike(tab, Pose {}, 5s)
  expect litter(tab) > 0 and is_bluish(color_at(tab, button))
  tab.click("Tight")
  tab.click("Resew waistcoat")
  wait(1s)
  expect litter(tab) == 0 and not is_bluish(color_at(tab, button))
}

// The shirt is, and a brass button isn't.
fn is_bluish(color: Str) -> Bool { color[5..7] > color[1..3] }

test "a call for a menu ends a mouse's pull or stroke, and never a finger's, whichever came first" {
  set_time_limit(2m)
  (is_sewing, is_finger_first) = (each(false, true), each(false, true))
  (from, to) = (xy(0.0, -200.0), xy(0.0, -120.0))
  tab = open_show()
  tab.click(if is_sewing { "Sew" } else { "Pull" })
  for is_finger in [is_finger_first, not is_finger_first] {
    tab.click("New suit")
    (start, end) = (pixel_of(tab, from), pixel_of(tab, to))
    if is_finger {
      tab.finger_down(canvas, start.x, start.y)
    } else {
      point_at(tab, from)
      tab.pointer_down()
    }

    tab.fire_event(canvas, "contextmenu")
    if is_finger { tab.finger_move(canvas, end.x, end.y) } else { point_at(tab, to) }
    has_gone_on = if is_sewing {
      // The sixth stitch is halfway down his leg.
      bars_colored(tab, :leg, elastic_green).has(6)
    } else {
      tab.value("Squat") != "0"
    }

    expect has_gone_on == is_finger
    if is_finger { tab.finger_up() } else { tab.pointer_up() }
  }
}
