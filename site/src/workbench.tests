import test_tabs { BrowserTab, becomes_true, css, wait }
import ./helpers {
  as_delivered, begin_stroke, canvas, click_all, color_at, gauge_bar, open_show, point_at,
  seam_reports, sliders, stitch, strike, tear_to_rags,
}
import ./rules/pose { Pose }
import ./shape/vector { xy }

with test_tabs

// The seat's gauge, with "x" for a broken stitch, "!" for a full bar and "|" for any other.
fn seat_marks(tab: BrowserTab) -> Text {
  var marks = ""
  for number in 1..=12 {
    classes = tab.attribute(gauge_bar(:seat, number), "class") else ""
    marks.add(
      if classes.contains("broken") { "x" } else if classes.contains("full") { "!" } else { "|" }
    )
  }

  marks
}

test "the workbench counts a rip, and it stays until it's mended with the chosen thread" {
  tab = open_show()
  expect seam_reports(tab) == as_delivered and tab.is_disabled("Nothing to mend")
  strike(tab, Pose { bow: 0.65 }, 4s)
  strike(tab, Pose {}, 2s)
  expect seam_reports(tab)[3] == "7 of 12 holding, loose"
  expect seat_marks(tab) == "|||xxxxx||||"

  tab.click("Tight")
  tab.click("Mend 5 with tight")
  expect seam_reports(tab)[3] == "12 of 12 holding, mixed"
  expect seam_reports(tab)[0] == "12 of 12 holding, tight" and tab.is_disabled("Nothing to mend")
}

test "a rip outlasts a long wait, and every control that isn't for sewing" {
  set_time_limit(2m)
  tab = open_show()
  strike(tab, Pose { bow: 0.65 }, 4s)
  strike(tab, Pose {}, 2s)
  ripped = seam_reports(tab)
  click_all(tab, [
    "Loose", "Tight", "Elastic", "Sew", "Pull", "Mute", "Incident book", "Greet the Duchess",
    "Pick up a sixpence", "Hail a cab", "Morning exercises", "At ease",
  ])

  // A hand goes over the rip, and then so does a needle that isn't pressed.
  rip = stitch(:seat, 6)
  point_at(tab, rip)
  tab.pointer_down()
  point_at(tab, rip - xy(0.0, 10.0))
  tab.pointer_up()
  tab.click("Sew")
  point_at(tab, rip)
  wait(30s)
  expect seam_reports(tab) == ripped and seat_marks(tab) == "|||xxxxx||||"
}

test "the workbench lists the seams in the order that settles a tie" {
  expect open_show().texts(css(".seams strong")) == Place.all.map(place => "{place.label}")
}

test "with the seat resewn in elastic, the back gives next" {
  tab = open_show()
  tab.click("Resew seat")
  strike(tab, Pose { bow: 1.0 }, 3s)
  expect seam_reports(tab)[3] == "12 of 12 holding, elastic"
  expect seam_reports(tab)[0] == "0 of 12 holding, tight"
}

test "a seam that's resewn while he's still bent over goes again" {
  tab = open_show()
  strike(tab, Pose { reach: 1.0 }, 2s)
  tab.click("Tight")
  tab.click("Resew sleeve")
  expect seam_reports(tab)[1] == "10 of 10 holding, tight"
  wait(2s)
  expect seam_reports(tab)[1] == "0 of 10 holding, tight"
}

// At ease the third button is stretched 0.48 * 0.961, and the loose seat eases that by 5%, to 438.
// So it carries 876 grams, and its limit is 100% of 1,760.
test "a gauge shows each load as a share of its limit" {
  tab = open_show()
  style = tab.attribute(gauge_bar(:waistcoat, 3, part: " > span"), "style") else ""
  expect style.contains("height: 49%")
}

test "a new suit is as it was delivered, and he's at ease in it" {
  tab = open_show()
  tab.click("Resew back")
  tab.click("Pick up a sixpence")
  wait(4s)
  tab.click("New suit")
  wait(1s)
  expect seam_reports(tab) == as_delivered and sliders(tab) == ["0", "0", "0"]
}

test "the needle sews the stitches that it's dragged over, and doesn't pull him" {
  stitches = List.filled_by(10, at => stitch(:leg, at + 1))
  tab = open_show()
  tab.click("Sew")
  tab.click("Loose")
  point_at(tab, stitches[2])
  tab.pointer_down()
  point_at(tab, stitches[5])
  expect sliders(tab) == ["0", "0", "0"]
  tab.pointer_up()
  point_at(tab, stitches[8])
  expect seam_reports(tab)[4] == "10 of 10 holding, mixed"

  // A tight stitch is a straight yellow line, so its middle shows which ones are left.
  tab.click("Pull")
  tab.type("Stretch", "1")
  wait(1s)
  expect stitches.map(point => if is_yellow(color_at(tab, point)) { "t" } else { "l" }).join("")
    == "ttlllltttt"
}

// About how long a hand takes over each stitch.
const hands_pace = 200ms

test "the needle mends a back that has ripped from end to end" {
  set_time_limit(2m)
  tab = open_show()
  strike(tab, Pose { bow: 1.0 }, 4s)
  strike(tab, Pose {}, 2s)
  expect seam_reports(tab)[0] == "0 of 12 holding, tight"
  tab.click("Tight")
  tab.click("Sew")
  begin_stroke(tab, :back, 12, pause: hands_pace)
  tab.pointer_up()
  wait(2s)
  expect seam_reports(tab)[0] == "12 of 12 holding, tight"
}

test "at ease, one stroke mends any seam of a suit in rags, in any thread" {
  set_time_limit(3m)
  thread = each(Thread.loose, Thread.tight, Thread.elastic)
  tab = open_show()
  tear_to_rags(tab)
  strike(tab, Pose {}, 2s)
  expect tab.is_visible("Mend 49 with elastic")
  tab.click(thread.label)
  tab.click("Sew")
  for place in Place.all {
    begin_stroke(tab, place, place.count, pause: hands_pace)
    tab.pointer_up()
    wait(600ms)
  }

  expect seam_reports(tab)
    == Place.all.map(place => "{place.count} of {place.count} holding, {thread.name}")
}

test "a routine waits for the needle, and then does all of its damage" {
  set_time_limit(2m)
  tab = open_show()
  tab.click("Sew")
  tab.click("Hail a cab")
  point_at(tab, xy(-200.0, -400.0))
  tab.pointer_down()
  wait(8s)
  expect seam_reports(tab) == as_delivered
  tab.pointer_up()
  wait(400ms)
  expect seam_reports(tab) == as_delivered
  wait(7s)
  expect tab.is_visible("Mend 15 with elastic")
}

test "the needle sews at a click, but not at a right click" {
  tab = open_show()
  tab.click("Sew")
  point_at(tab, stitch(:leg, 5))
  tab.right_click(canvas)
  expect seam_reports(tab) == as_delivered
  point_at(tab, stitch(:leg, 5))
  tab.pointer_down()
  tab.pointer_up()
  expect seam_reports(tab)[4] == "10 of 10 holding, mixed"
}

test "the needle stops sewing when the window loses the focus" {
  tab = open_show()
  tab.click("Sew")
  point_at(tab, stitch(:leg, 5))
  tab.pointer_down()
  tab.hide()
  tab.show()
  point_at(tab, stitch(:back, 5))
  expect seam_reports(tab) == as_delivered[..4] + ["10 of 10 holding, mixed"]
}

test "while a rip ticks along, the bars at its two ends are full" {
  tab = open_show()
  strike(tab, Pose { bow: 0.7 }, 0s)
  expect becomes_true(3s, () => seat_marks(tab).has('x'))
  expect seat_marks(tab) == "||||!x!|||||"
}

fn is_yellow(color: Str) -> Bool { color.starts_with("#ffd") }
