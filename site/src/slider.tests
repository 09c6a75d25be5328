import math { pi }
import random
import test_tabs { BrowserTab, css, role, wait }
import ./helpers {
  as_delivered, book, bow_of, cab_book, canvas, color_at, hat_when_standing, is_playing,
  is_replaying, open_on_touch_screen, seam_reports, sliders, strike,
}
import ./rules/pose { Pose }
import ./shape/vector { heading }

with test_tabs

fn slider(label: Str) -> Text { role(:field, label) }

// How far down the page has been scrolled.
fn scroll_of(tab: BrowserTab) -> F64 { -tab.bounding_box(css("main")).y }

fn scroll_to_top(tab: BrowserTab) { tab.scroll_by(canvas, 0.0, -2000.0) }

// Puts a finger on a control, some share of the way along it, and makes these moves before lifting.
// It stops at the sides of a phone's screen.
fn touch(tab: BrowserTab, control: Str, share: F64, moves: [Vector]) {
  before = tab.bounding_box(control)
  var point = xy(before.width * share, before.height / 2.0)
  tab.finger_down(control, point.x, point.y)
  for move in moves {
    point += move
    now = tab.bounding_box(control)
    tab.finger_move(
      control,
      (before.x + point.x).clamp(0.0, 389.0) - now.x,
      before.y + point.y - now.y,
    )
  }

  tab.finger_up()
}

const up = xy(0.0, -150.0)

test "a swipe up from the Bow slider only scrolls, though a tap or a sideways drag sets it" {
  set_time_limit(2m)
  tab = open_on_touch_screen(390, 844)
  before = scroll_of(tab)
  touch(tab, slider("Bow"), 0.9, [up])
  wait(5s)
  expect scroll_of(tab) > before + 100.0
  expect sliders(tab) == ["0", "0", "0"] and seam_reports(tab) == as_delivered
  expect tab.is_visible("Dares (0 of 9)")

  scroll_to_top(tab)
  touch(tab, slider("Bow"), 0.9, [])
  expect bow_of(tab) > 70
  tab.tap("At ease")
  touch(tab, slider("Bow"), 0.5, [xy(-40.0, 0.0)])
  expect sliders(tab) == ["-100", "0", "0"]
}

test "a swipe with nowhere to scroll sets nothing, and a resting finger sets nothing until it lifts" {
  set_time_limit(2m)
  tab = open_on_touch_screen(390, 844)
  before = scroll_of(tab)
  touch(tab, slider("Bow"), 0.9, [xy(0.0, 120.0)])
  expect scroll_of(tab) == before and sliders(tab) == ["0", "0", "0"]

  box = tab.bounding_box(slider("Bow"))
  tab.finger_down(slider("Bow"), box.width * 0.9, box.height / 2.0)
  wait(2s)
  expect bow_of(tab) == 0
  tab.finger_up()
  expect bow_of(tab) > 70
}

test "a swipe up from a slider neither stops a routine nor closes a replay" {
  set_time_limit(2m)
  tab = open_on_touch_screen(390, 844)
  tab.tap("Hail a cab")
  touch(tab, slider("Squat"), 0.5, [up])
  expect is_playing(tab, "Hail a cab")
  wait(7s)
  expect book(tab) == cab_book

  tab.tap("Replay")
  scroll_to_top(tab)
  touch(tab, slider("Bow"), 0.9, [up])
  expect is_replaying(tab) and sliders(tab) == ["0", "0", "0"]
}

const gentle_pose = Pose { bow: 0.2, squat: 0.2, reach: 0.2 }

// The replay is open because anything that acts on the real show would close it.
fn open_replay_on_phone() -> BrowserTab {
  tab = open_on_touch_screen(390, 844)
  strike(tab, Pose { reach: 1.0 }, 2s)
  strike(tab, gentle_pose, 1s)
  tab.tap("Replay")
  tab
}

fn is_undisturbed(tab: BrowserTab) -> Bool {
  is_replaying(tab) and sliders(tab) == ["20", "20", "20"]
}

test "a swipe that scrolls the page does nothing else, wherever it starts and however it goes" {
  set_time_limit(3m)
  control = each(slider("Bow"), slider("Squat"), slider("Stretch"), "Hail a cab", "At ease")
  var rng = random.new(control.size)
  tab = open_replay_on_phone()
  top = scroll_of(tab)

  // A finger wobbles sideways as it lands, sets off some degrees from straight up, and then turns.
  for degrees in [0, 10, 20, 30, 40, 44, 45, 46, 50, 70] {
    for side in [-1.0, 1.0] {
      wobble = xy(side * F64(rng.below(3)) * 4.0, 0.0)
      angles = [side * F64(degrees) * pi / 180.0, (rng.float() - 0.5) * pi]
      touch(tab, control, 0.05 + 0.9 * rng.float(), [wobble] + angles.map(it => heading(it) * 40.0))
      if scroll_of(tab) > top {
        expect is_undisturbed(tab)
        scroll_to_top(tab)
      } else {
        expect degrees > 20
        strike(tab, gentle_pose, 0s)
        tab.tap("Replay")
      }
    }
  }
}

test "a second finger that lands on a slider while the page is scrolling doesn't set it" {
  tab = open_replay_on_phone()
  tab.finger_down("At ease", 10.0, 10.0)
  tab.finger_move("At ease", 10.0, -40.0)
  tab.finger_down(slider("Bow"), 70.0, 10.0, finger: 2)
  for finger in [2, 1] { tab.finger_up(finger: finger) }
  expect is_undisturbed(tab)
}

test "a slider follows a sideways finger before it lifts, and the keyboard and mouse after a swipe" {
  set_time_limit(2m)
  tab = open_on_touch_screen(390, 844)
  (bow, width) = (slider("Bow"), tab.bounding_box(slider("Bow")).width)
  tab.finger_down(bow, width / 2.0, 10.0)
  tab.finger_move(bow, width, 14.0)
  wait(1s)
  expect tab.value("Bow") == "100" and color_at(tab, hat_when_standing) == ""
  tab.finger_up()

  touch(tab, bow, 0.1, [xy(0.0, -40.0)])
  tab.press_in("Bow", "left")
  expect tab.value("Bow") == "99"
  scroll_to_top(tab)
  touch(tab, bow, 0.1, [xy(0.0, -40.0)])
  scroll_to_top(tab)
  tab.point_at(bow, width / 2.0, 10.0)
  tab.pointer_down()
  expect bow_of(tab).abs() <= 3
  tab.point_at(bow, -10.0, 60.0)
  expect tab.value("Bow") == "-100"
}
