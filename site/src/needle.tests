// Sewing with the needle on the stage. What Undo makes of a stroke is in undo.tests.
import test_tabs { wait }
import ./helpers {
  as_delivered, begin_stroke, canvas, click_needle, color_at, open_show, point_at, seam_reports,
  sliders, stitch, strike, tear_to_rags,
}
import ./rules/pattern { Place }
import ./rules/pose { Pose }
import ./rules/thread { Thread }
import ./shape/vector { xy }

with test_tabs

fn is_yellow(color: Str) -> Bool { color.starts_with("#ffd") }

test "the needle sews the stitches that it's dragged over, and doesn't pull him" {
  stitches = List.filled_by(10, at => stitch(:leg, at + 1))
  tab = open_show()
  tab.click("Sew")
  tab.click("Loose")
  point_at(tab, stitches[2])
  tab.pointer_down()
  point_at(tab, stitches[5])
  expect sliders(tab) == ["0", "0", "0"]
  tab.pointer_up()
  point_at(tab, stitches[8])
  expect seam_reports(tab)[4] == "10 of 10 holding, mixed"

  // A tight stitch is a straight yellow line, so its middle shows which ones are left.
  tab.click("Pull")
  tab.type("Stretch", "1")
  wait(1s)
  expect stitches.map(point => if is_yellow(color_at(tab, point)) { "t" } else { "l" }).join("")
    == "ttlllltttt"
}

// About how long a hand takes over each stitch.
const hands_pace = 200ms

test "the needle mends a back that has ripped from end to end" {
  set_time_limit(2m)
  tab = open_show()
  strike(tab, Pose { bow: 1.0 }, 4s)
  strike(tab, Pose {}, 2s)
  expect seam_reports(tab)[0] == "0 of 12 holding, tight"
  tab.click("Tight")
  tab.click("Sew")
  begin_stroke(tab, :back, 12, pause: hands_pace)
  tab.pointer_up()
  wait(2s)
  expect seam_reports(tab)[0] == "12 of 12 holding, tight"
}

test "at ease, one stroke mends any seam of a suit in rags, in any thread" {
  set_time_limit(3m)
  thread = each(Thread.loose, Thread.tight, Thread.elastic)
  tab = open_show()
  tear_to_rags(tab)
  strike(tab, Pose {}, 2s)
  expect tab.is_visible("Mend 49 with elastic")
  tab.click(thread.label)
  tab.click("Sew")
  for place in Place.all {
    begin_stroke(tab, place, place.count, pause: hands_pace)
    tab.pointer_up()
    wait(600ms)
  }

  expect seam_reports(tab)
    == Place.all.map(place => "{place.count} of {place.count} holding, {thread.name}")
}

test "a routine waits for the needle, and then does all of its damage" {
  set_time_limit(2m)
  tab = open_show()
  tab.click("Sew")
  tab.click("Hail a cab")
  point_at(tab, xy(-200.0, -400.0))
  tab.pointer_down()
  wait(8s)
  expect seam_reports(tab) == as_delivered
  tab.pointer_up()
  wait(400ms)
  expect seam_reports(tab) == as_delivered
  wait(7s)
  expect tab.is_visible("Mend 15 with elastic")
}

test "the needle sews at a click, but not at a right click" {
  tab = open_show()
  tab.click("Sew")
  point_at(tab, stitch(:leg, 5))
  tab.right_click(canvas)
  expect seam_reports(tab) == as_delivered
  click_needle(tab, stitch(:leg, 5))
  expect seam_reports(tab)[4] == "10 of 10 holding, mixed"
}

test "the needle stops sewing when the window loses the focus" {
  tab = open_show()
  tab.click("Sew")
  point_at(tab, stitch(:leg, 5))
  tab.pointer_down()
  tab.hide()
  tab.show()
  point_at(tab, stitch(:back, 5))
  expect seam_reports(tab) == as_delivered[..4] + ["10 of 10 holding, mixed"]
}
