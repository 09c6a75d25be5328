import test_tabs { BrowserTab, becomes_true, css, wait }
import ./helpers {
  as_delivered, click_all, gauge_bar, open_show, point_at, seam_reports, sliders, stitch, strike,
}
import ./rules/pose { Pose }
import ./shape/vector { xy }

with test_tabs

// The seat's gauge, with "x" for a broken stitch, "!" for a full bar and "|" for any other.
fn seat_marks(tab: BrowserTab) -> Text {
  var marks = ""
  for number in 1..=12 {
    classes = tab.attribute(gauge_bar(:seat, number), "class") else ""
    marks.add(
      if classes.contains("broken") { "x" } else if classes.contains("full") { "!" } else { "|" }
    )
  }

  marks
}

test "the workbench counts a rip, and it stays until it's mended with the chosen thread" {
  tab = open_show()
  expect seam_reports(tab) == as_delivered and tab.is_disabled("Nothing to mend")
  strike(tab, Pose { bow: 0.65 }, 4s)
  strike(tab, Pose {}, 2s)
  expect seam_reports(tab)[3] == "7 of 12 holding, loose"
  expect seat_marks(tab) == "|||xxxxx||||"

  tab.click("Tight")
  tab.click("Mend 5 with tight")
  expect seam_reports(tab)[3] == "12 of 12 holding, mixed"
  expect seam_reports(tab)[0] == "12 of 12 holding, tight" and tab.is_disabled("Nothing to mend")
}

test "a rip outlasts a long wait, and every control that isn't for sewing" {
  set_time_limit(2m)
  tab = open_show()
  strike(tab, Pose { bow: 0.65 }, 4s)
  strike(tab, Pose {}, 2s)
  ripped = seam_reports(tab)
  click_all(tab, [
    "Loose", "Tight", "Elastic", "Sew", "Pull", "Mute", "Incident book", "Greet the Duchess",
    "Pick up a sixpence", "Hail a cab", "Morning exercises", "At ease",
  ])

  // A hand goes over the rip, and then so does a needle that isn't pressed.
  rip = stitch(:seat, 6)
  point_at(tab, rip)
  tab.pointer_down()
  point_at(tab, rip - xy(0.0, 10.0))
  tab.pointer_up()
  tab.click("Sew")
  point_at(tab, rip)
  wait(30s)
  expect seam_reports(tab) == ripped and seat_marks(tab) == "|||xxxxx||||"
}

test "the workbench lists the seams in the order that settles a tie" {
  expect open_show().texts(css(".seams strong")) == Place.all.map(place => "{place.label}")
}

test "with the seat resewn in elastic, the back gives next" {
  tab = open_show()
  tab.click("Resew seat")
  strike(tab, Pose { bow: 1.0 }, 3s)
  expect seam_reports(tab)[3] == "12 of 12 holding, elastic"
  expect seam_reports(tab)[0] == "0 of 12 holding, tight"
}

test "a seam that's resewn while he's still bent over goes again" {
  tab = open_show()
  strike(tab, Pose { reach: 1.0 }, 2s)
  tab.click("Tight")
  tab.click("Resew sleeve")
  expect seam_reports(tab)[1] == "10 of 10 holding, tight"
  wait(2s)
  expect seam_reports(tab)[1] == "0 of 10 holding, tight"
}

// At ease the third button is stretched 0.48 * 0.961, and the loose seat eases that by 5%, to 438.
// So it carries 876 grams, and its limit is 100% of 1,760.
test "a gauge shows each load as a share of its limit" {
  tab = open_show()
  style = tab.attribute(gauge_bar(:waistcoat, 3, part: " > span"), "style") else ""
  expect style.contains("height: 49%")
}

test "a new suit is as it was delivered, and he's at ease in it" {
  tab = open_show()
  tab.click("Resew back")
  tab.click("Pick up a sixpence")
  wait(4s)
  tab.click("New suit")
  wait(1s)
  expect seam_reports(tab) == as_delivered and sliders(tab) == ["0", "0", "0"]
}

test "while a rip ticks along, the bars at its two ends are full" {
  tab = open_show()
  strike(tab, Pose { bow: 0.7 }, 0s)
  expect becomes_true(3s, () => seat_marks(tab).has('x'))
  expect seat_marks(tab) == "||||!x!|||||"
}
