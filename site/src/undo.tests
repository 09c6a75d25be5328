// The Undo button, and what counts as one sewing.
import random
import test_tabs { BrowserTab, css, wait }
import ./helpers {
  as_delivered, bars_colored, begin_stroke, book, cab_book, canvas, click_all, click_needle,
  dares_won, duchess_book, elastic_green, face, is_replaying, low_in_front, open_on_touch_screen,
  open_show, pixel_of, play_routine, point_at, replay_button, replay_caption, seam_reports, sliders,
  stitch, strike,
}
import ./rules/pattern { Place }
import ./rules/pose { Pose }
import ./rules/thread { Thread }

with test_tabs

// Presses Undo until it's disabled, and returns how many presses that took.
fn undo_everything(tab: BrowserTab) -> Int {
  var presses = 0
  while tab.is_enabled("Undo") {
    tab.press_in("Undo", "enter")
    presses += 1
  }

  presses
}

test "Undo gives back the thread that was there, whichever is chosen now" {
  tab = open_show()
  expect tab.is_disabled("Undo")
  click_all(tab, ["Resew back", "Loose", "Sew", "Undo"])
  expect seam_reports(tab) == as_delivered and tab.is_disabled("Undo")
  expect tab.is_checked("Loose") and tab.attribute("Sew", "aria-pressed") == "true"
}

test "Undo goes back past a routine, and past a sewing that changed no thread" {
  set_time_limit(2m)
  tab = open_show()
  click_all(tab, ["Resew sleeve", "Resew waistcoat", "Hail a cab"])
  wait(7s)
  expect book(tab) == []
  click_all(tab, ["Tight", "Resew back", "Undo"])
  expect seam_reports(tab)[1..3] == ["10 of 10 holding, elastic", "5 of 5 holding, tight"]
  tab.click("Undo")
  expect seam_reports(tab) == as_delivered and tab.is_disabled("Undo")
}

test "Savile Row stays won once the four sewings that won it are undone" {
  set_time_limit(2m)
  tab = open_show()
  click_all(tab, ["Resew back", "Resew seat", "Loose", "Resew sleeve", "Resew trouser leg"])
  play_routine(tab, "Morning exercises")
  expect book(tab) == [] and dares_won(tab) == ["Savile Row"]
  expect undo_everything(tab) == 4
  expect seam_reports(tab) == as_delivered and dares_won(tab) == ["Savile Row"]
}

test "a routine carries on through Undo, and goes as it would in a new suit" {
  set_time_limit(2m)
  tab = open_show()
  click_all(tab, ["Resew back", "Greet the Duchess"])
  wait(600ms)
  tab.click("Undo")
  wait(9s)
  expect book(tab) == duchess_book
}

test "Undo closes a replay, takes back an alteration, and leaves the book and the replay alone" {
  set_time_limit(2m)
  tab = open_show()
  play_routine(tab, "Hail a cab")
  lines = book(tab)
  click_all(tab, ["Tight", "Mend 15 with tight", "Elastic"])
  expect lines.size == 2 and tab.is_disabled("Undo")
  click_all(tab, [replay_button(tab, "Sleeve"), "Next snap"])
  at_first_snap = (seam_reports(tab), replay_caption(tab))
  tab.click("Alter and mend")
  expect seam_reports(tab)[1] == "10 of 10 holding, mixed"

  tab.click("Replay")
  expect is_replaying(tab)
  tab.click("Undo")
  expect not is_replaying(tab) and seam_reports(tab) == as_delivered and book(tab) == lines
  click_all(tab, [replay_button(tab, "Sleeve"), "Next snap"])
  expect (seam_reports(tab), replay_caption(tab)) == at_first_snap
}

test "Undo goes back twenty sewings, and none after New suit or a reload" {
  set_time_limit(2m)
  tab = open_show()
  for turn in 0..21 {
    click_all(tab, [if turn % 2 == 0 { "Elastic" } else { "Loose" }, "Resew trouser leg"])
  }

  // This one changes no thread, so it doesn't push out the oldest.
  tab.click("Resew trouser leg")
  for turn in 0..20 {
    tab.click("Undo")
    restored = if turn % 2 == 0 { "loose" } else { "elastic" }
    expect seam_reports(tab)[4] == "10 of 10 holding, {restored}"
  }

  expect tab.is_disabled("Undo")
  click_all(tab, ["Resew back", "New suit"])
  expect tab.is_disabled("Undo")
  tab.click("Resew back")
  tab.reload()
  expect tab.is_disabled("Undo")
}

test "Undo neither rips what was mended, nor mends what has ripped since" {
  set_time_limit(2m)
  tab = open_show()
  click_all(tab, ["Loose", "Resew sleeve"])
  strike(tab, Pose { reach: 1.0 }, 4s)
  strike(tab, Pose {}, 2s)
  expect seam_reports(tab)[1] == "1 of 10 holding, loose"
  tab.click("Undo")
  expect seam_reports(tab)[1] == "1 of 10 holding, tight"
  click_all(tab, ["Elastic", "Mend 9 with elastic", "Undo"])
  wait(1s)
  expect seam_reports(tab) == as_delivered and tab.is_disabled("Undo")
}

test "Undo works from the keyboard, which goes on to New suit once it's disabled" {
  tab = open_show()
  click_all(tab, ["Resew back", "Resew trouser leg"])
  tab.press("tab")
  expect tab.is_focused("Undo")
  for key in ["enter", "space"] { tab.press(key) }
  expect seam_reports(tab) == as_delivered and tab.is_disabled("Undo")
  tab.press("tab")
  expect tab.is_focused("New suit")
}

test "a stroke of the needle is one sewing, from press to lift" {
  tab = open_show()
  tab.click("Sew")
  for (place, count) in [(Place.leg, 10), (Place.back, 6)] {
    begin_stroke(tab, place, count)
    tab.pointer_up()
  }

  expect seam_reports(tab)[0] == "12 of 12 holding, mixed"
  tab.click("Undo")
  expect seam_reports(tab) == as_delivered[..4] + ["10 of 10 holding, elastic"]
  tab.click("Undo")
  expect seam_reports(tab) == as_delivered and tab.is_disabled("Undo")
}

test "each click of the needle is a sewing, and twenty of them can all be undone" {
  set_time_limit(2m)
  tab = open_show()
  tab.click("Sew")
  for spool in ["Elastic", "Loose"] {
    tab.click(spool)
    for number in 1..=10 { click_needle(tab, stitch(:leg, number)) }
  }

  instruction = "Drag along a seam to sew it with loose thread."
  expect tab.is_visible(instruction) and seam_reports(tab)[4] == "10 of 10 holding, loose"
  expect undo_everything(tab) == 20 and seam_reports(tab)[4] == "10 of 10 holding, tight"
  tab.click("Pull")
  expect not tab.has_text(css(".stage"), instruction)
}

test "undoing a resewn sleeve keeps the four alterations that win A Stitch in Time" {
  set_time_limit(2m)
  tab = open_show()
  tab.click("Sew")
  for point in [
    stitch(:sleeve, 2), stitch(:sleeve, 4), stitch(:waistcoat, 3), stitch(:waistcoat, 4),
  ] {
    click_needle(tab, point)
  }

  tab.click("Resew sleeve")
  expect seam_reports(tab)[1] == "10 of 10 holding, elastic"
  tab.click("Undo")
  expect seam_reports(tab)[1] == "10 of 10 holding, mixed"
  play_routine(tab, "Hail a cab")
  expect dares_won(tab) == ["A Stitch in Time"] and book(tab) == []
}

test "Undo ends a stroke that's under way, and takes it back before a Resew in the middle of it" {
  tab = open_show()
  tab.click("Sew")
  begin_stroke(tab, :leg, 4)
  expect tab.is_enabled("Undo")
  tab.press_in("Resew back", "enter")
  tab.press_in("Undo", "enter")
  point_at(tab, stitch(:leg, 8))
  tab.pointer_up()
  expect seam_reports(tab) == ["12 of 12 holding, elastic"] + as_delivered[1..]
  tab.click("Undo")
  expect seam_reports(tab) == as_delivered and tab.is_disabled("Undo")
}

test "a stroke that has changed no thread doesn't count, though Undo ends it" {
  tab = open_show()
  click_all(tab, ["Sew", "Tight"])
  begin_stroke(tab, :leg, 4)
  expect tab.is_disabled("Undo")
  for control in ["Elastic", "Resew back", "Undo"] { tab.press_in(control, "space") }
  point_at(tab, stitch(:leg, 8))
  tab.pointer_up()
  expect seam_reports(tab) == as_delivered and tab.is_disabled("Undo")
}

test "a stroke that's cut short can be undone, unless it was by New suit" {
  set_time_limit(2m)
  tab = open_show()
  for control in ["Pull", "Hail a cab", "New suit"] {
    click_all(tab, ["New suit", "Sew"])
    begin_stroke(tab, :leg, 4)
    tab.press_in(control, "enter")
    tab.pointer_up()
    if control != "New suit" { tab.click("Undo") }
    expect seam_reports(tab) == as_delivered and tab.is_disabled("Undo")
  }
}

test "fingers that sew at once make a stroke each, and the last one pressed is undone first" {
  tab = open_show()
  tab.click("Sew")
  for number in [1, 2] {
    for i, place in [Place.back, :waistcoat, :leg] {
      pixel = pixel_of(tab, stitch(place, number + 2))
      if number == 1 {
        tab.finger_down(canvas, pixel.x, pixel.y, finger: i + 1)
      } else {
        tab.finger_move(canvas, pixel.x, pixel.y, finger: i + 1)
      }
    }
  }

  tab.finger_up(finger: 1)
  for mixed_rows in [[0, 2, 4][..], [0, 2][..], [0][..]] {
    for row, report in seam_reports(tab) { expect report.ends_with("mixed") == mixed_rows.has(row) }
    tab.press_in("Undo", "enter")
  }

  expect seam_reports(tab) == as_delivered and tab.is_disabled("Undo")
}

test "a pull goes on through Undo" {
  tab = open_show()
  tab.click("Resew back")
  point_at(tab, face)
  tab.pointer_down()
  tab.press_in("Undo", "enter")
  point_at(tab, low_in_front)
  expect sliders(tab) == ["100", "0", "0"] and seam_reports(tab)[0] == as_delivered[0]
}

test "a Resew over a stroke that's under way is undone first, and then the stroke" {
  tab = open_show()
  tab.click("Sew")
  begin_stroke(tab, :leg, 5)
  for control in ["Loose", "Resew trouser leg"] { tab.press_in(control, "space") }
  expect seam_reports(tab)[4] == "10 of 10 holding, loose"
  tab.pointer_up()
  tab.click("Undo")
  expect seam_reports(tab)[4] == "10 of 10 holding, mixed"
  expect bars_colored(tab, :leg, elastic_green) == [1, 2, 3, 4, 5]
  tab.click("Undo")
  expect seam_reports(tab) == as_delivered and tab.is_disabled("Undo")
}

test "a Resew that ends a stroke lets a routine go on, and the two are undone separately" {
  set_time_limit(2m)
  tab = open_show()
  click_all(tab, ["Incident book", "Sew", "Hail a cab"])
  begin_stroke(tab, :leg, 5)
  wait(8s)

  // The book was opened beforehand, since a click would lift the needle.
  lines = css(".incidents p")
  expect tab.texts(lines) == []
  for control in ["Tight", "Resew trouser leg"] { tab.press_in(control, "space") }
  wait(7s)
  expect tab.texts(lines) == cab_book
  expect undo_everything(tab) == 2
  expect seam_reports(tab)[4] == "10 of 10 holding, tight"
  expect seam_reports(tab)[1] == "0 of 10 holding, tight"
}

test "two fingers that sew one stitch in different threads are both undone, whichever lifts first" {
  first_lifted = each(1, 2)
  tab = open_on_touch_screen(1280, 800)
  tab.tap("Sew")
  pixel = pixel_of(tab, stitch(:leg, 5))
  tab.finger_down(canvas, pixel.x, pixel.y, finger: 1)
  tab.press_in("Loose", "space")
  tab.finger_down(canvas, pixel.x, pixel.y, finger: 2)
  for finger in [first_lifted, 3 - first_lifted] { tab.finger_up(finger: finger) }
  tab.tap("Undo")
  tab.tap("Undo")
  expect seam_reports(tab) == as_delivered and tab.is_disabled("Undo")
}

// Three fingers and Resew keep to four stitches, so that they often overlap. A play has twenty
// steps, and so no more sewings than Undo can take back.
test "however sewings overlap, undoing them all gives back the suit that was delivered" {
  set_time_limit(3m)
  var rng = random.new(each(0..3))
  tab = open_on_touch_screen(1280, 800)
  tab.tap("Sew")
  pixels = [3, 4, 5, 6].map(number => pixel_of(tab, stitch(:leg, number)))
  for _ in 0..4 {
    var fingers = Set<Int>()
    for _ in 0..20 {
      tab.press_in(Thread.all[rng.below(3)].label, "space")
      (finger, pixel) = (1 + rng.below(3), pixels[rng.below(4)])
      match rng.below(10) {
        0 => tab.press_in("Resew trouser leg", "enter")
        1 => if tab.is_enabled("Undo") { tab.press_in("Undo", "enter") }
        _ if not fingers.has(finger) => {
          tab.finger_down(canvas, pixel.x, pixel.y, finger: finger)
          fingers.add(finger)
        }
        2..=5 => tab.finger_move(canvas, pixel.x, pixel.y, finger: finger)
        else => {
          tab.finger_up(finger: finger)
          fingers.swap_remove(finger)
        }
      }
    }

    _ = undo_everything(tab)
    expect seam_reports(tab) == as_delivered
    for finger in fingers { tab.finger_up(finger: finger) }
  }
}

test "a stroke ends when another sewing changes a thread that it put in, and only then" {
  (spool, seam) = each(("Loose", "trouser leg"), ("Elastic", "trouser leg"), ("Loose", "back"))
  tab = open_show()
  tab.click("Sew")
  begin_stroke(tab, :leg, 5)
  for control in [spool, "Resew {seam}", "Tight"] { tab.press_in(control, "space") }
  before = copy seam_reports(tab)[4]
  for number in [10, 1] { point_at(tab, stitch(:leg, number)) }
  has_ended = spool == "Loose" and seam == "trouser leg"
  expect seam_reports(tab)[4] == if has_ended { before } else { "10 of 10 holding, tight" }
}
