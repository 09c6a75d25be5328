import math { pi }
import random
import test_tabs { BrowserTab, css, role, wait }
import ./helpers {
  as_delivered, bars_colored, book, cab_book, canvas, color_at, elastic_green, face, hat_black,
  hat_when_standing, is_replaying, low_in_front, open_on_touch_screen, open_show, pixel_of,
  point_at, seam_reports, sliders, strike,
}
import ./rules/pose { Pose }
import ./shape/figure { Figure }
import ./shape/vector { Vector, heading, xy }
import ./show/grip { Handle }

with test_tabs

test "the slider bends him, and At ease stands him up again" {
  tab = open_show()
  expect color_at(tab, hat_when_standing) == hat_black
  tab.type("Bow", "100")
  wait(1s)
  expect color_at(tab, hat_when_standing) == ""
  tab.click("At ease")
  wait(1s)
  expect tab.value("Bow") == "0" and color_at(tab, hat_when_standing) == hat_black
}

const glove = xy(10.0, -265.0)

test "pulling his head bows him, and he springs back to the sliders' pose when it's let go" {
  tab = open_show()
  tab.type("Stretch", "20")
  point_at(tab, face)
  tab.pointer_down()
  point_at(tab, low_in_front)
  wait(1s)
  expect sliders(tab) == ["100", "0", "20"] and color_at(tab, hat_when_standing) == ""
  tab.pointer_up()
  wait(1s)
  expect sliders(tab) == ["0", "0", "20"] and color_at(tab, hat_when_standing) == hat_black
}

// Presses the "Pull to bow" dot, and returns its pixel.
fn take_his_hat(tab: BrowserTab) -> Vector {
  dot = pixel_of(tab, Handle.head.position(Figure(Pose {})))
  tab.point_at(canvas, dot.x, dot.y)
  tab.pointer_down()
  dot
}

fn bow_of(tab: BrowserTab) -> Int {
  tab.value("Bow").to_int() else panic("a slider has a number")
}

fn bow_when_pulled_to(tab: BrowserTab, pixel: Vector) -> Int {
  tab.point_at(canvas, pixel.x, pixel.y)
  bow_of(tab)
}

test "pulling his hat down bows him, and drifting left from there eases him back without a jump" {
  set_time_limit(3m)
  tab = open_show()
  dot = take_his_hat(tab)
  var bow = bow_when_pulled_to(tab, dot + xy(0.0, 200.0))
  expect bow >= 50
  for left in 1..=350 {
    next = bow_when_pulled_to(tab, dot + xy(-F64(left), 200.0))
    expect (next - bow).abs() <= 5
    bow = next
    if left == 20 {
      wait(2s)
      expect bow > 0 and seam_reports(tab)[2] == "5 of 5 holding, tight"
    }
  }
}

test "pulling his hat left leans him right back, and pulling it right and down bows him fully" {
  tab = open_show()
  dot = take_his_hat(tab)
  expect bow_of(tab) == 0
  expect bow_when_pulled_to(tab, dot + xy(-300.0, 0.0)) == -100
  wait(3s)
  expect seam_reports(tab)[2] == "0 of 5 holding, tight"
  tab.pointer_up()
  tab.click("New suit")
  expect bow_when_pulled_to(tab, take_his_hat(tab) + xy(350.0, 300.0)) == 100
}

test "a pull goes on from where it was when the window changes size, as when a phone is turned" {
  (width, height) = each((900, 800), (1280, 560), (390, 844), (844, 390))
  tab = open_show()
  pixel = take_his_hat(tab) + xy(-100.0, 200.0)
  bow = bow_when_pulled_to(tab, pixel)
  tab.resize(width, height)
  wait(400ms)
  expect (bow_when_pulled_to(tab, pixel + xy(0.0, 1.0)) - bow).abs() <= 5
  expect bow_when_pulled_to(tab, pixel + xy(0.0, 60.0)) > bow + 10
}

test "a pull ends when a menu opens over it, or the player takes up the needle" {
  tab = open_show()
  point_at(tab, face)
  tab.pointer_down()
  point_at(tab, low_in_front)
  expect tab.value("Bow") == "100"
  if each(true, false) {
    tab.fire_event(canvas, "contextmenu")
  } else {
    tab.press_in("Sew", "enter")
  }

  point_at(tab, xy(320.0, -110.0))
  expect tab.value("Bow") == "0"
}

// Hiding a tab takes the focus from its window, and the button is never seen to come up.
test "a pull ends each time that the window loses the focus" {
  tab = open_show()
  for _ in 0..2 {
    point_at(tab, face)
    tab.pointer_down()
    point_at(tab, low_in_front)
    expect tab.value("Bow") == "100"
    tab.hide()
    tab.show()
    point_at(tab, xy(320.0, -110.0))
    wait(2s)
    expect tab.value("Bow") == "0" and seam_reports(tab) == as_delivered
    tab.pointer_up()
  }
}

test "dragging the scenery does nothing, even across him" {
  tab = open_show()
  point_at(tab, xy(-250.0, -520.0))
  tab.pointer_down()
  point_at(tab, face)
  point_at(tab, low_in_front)
  expect sliders(tab) == ["0", "0", "0"]
}

fn swipe(tab: BrowserTab, finger: Int, from: Vector, by: Vector) {
  (start, end) = (pixel_of(tab, from), pixel_of(tab, from + by))
  tab.finger_down(canvas, start.x, start.y, finger: finger)
  tab.finger_move(canvas, end.x, end.y, finger: finger)
}

test "two fingers pull at once, a third can't take a handle that's held, and a call frees him" {
  set_time_limit(2m)
  tab = open_show()
  swipe(tab, 1, glove, xy(0.0, -140.0))
  swipe(tab, 2, xy(-80.0, -220.0), xy(0.0, 60.0))
  expect sliders(tab) == ["0", "50", "50"]
  wait(1s)
  swipe(tab, 3, xy(-100.0, -160.0), xy(0.0, 100.0))
  expect sliders(tab) == ["0", "50", "50"]
  tab.cancel_touch()
  expect sliders(tab) == ["0", "0", "0"]
}

// A phone reports a long press as it would a right click, while the finger is still down.
test "a finger that rests on his head before it moves still pulls him" {
  tab = open_show()
  (start, end) = (pixel_of(tab, face), pixel_of(tab, low_in_front))
  tab.finger_down(canvas, start.x, start.y)
  tab.fire_event(canvas, "contextmenu")
  tab.finger_move(canvas, end.x, end.y)
  expect tab.value("Bow") == "100"
}

test "a call for a menu ends a mouse's pull or stroke, and never a finger's, whichever came first" {
  set_time_limit(2m)
  (is_sewing, is_finger_first) = (each(false, true), each(false, true))
  (from, to) = (xy(0.0, -200.0), xy(0.0, -120.0))
  tab = open_show()
  tab.click(if is_sewing { "Sew" } else { "Pull" })
  for is_finger in [is_finger_first, not is_finger_first] {
    tab.click("New suit")
    (start, end) = (pixel_of(tab, from), pixel_of(tab, to))
    if is_finger {
      tab.finger_down(canvas, start.x, start.y)
    } else {
      point_at(tab, from)
      tab.pointer_down()
    }

    tab.fire_event(canvas, "contextmenu")
    if is_finger { tab.finger_move(canvas, end.x, end.y) } else { point_at(tab, to) }
    has_gone_on = if is_sewing {
      // The sixth stitch is halfway down his leg.
      bars_colored(tab, :leg, elastic_green).has(6)
    } else {
      tab.value("Squat") != "0"
    }

    expect has_gone_on == is_finger
    if is_finger { tab.finger_up() } else { tab.pointer_up() }
  }
}

test "a hint goes away once its handle has been used, and the others stay" {
  (bow_hint, squat_hint) = (xy(-159.0, -576.0), xy(-174.0, -119.0))
  tab = open_show()
  expect color_at(tab, bow_hint) != "" and color_at(tab, squat_hint) != ""
  point_at(tab, face)
  tab.pointer_down()
  point_at(tab, face + xy(50.0, 0.0))
  tab.pointer_up()
  wait(1s)
  expect color_at(tab, bow_hint) == "" and color_at(tab, squat_hint) != ""
}

fn is_playing(tab: BrowserTab, routine: Str) -> Bool {
  tab.attribute(routine, "aria-pressed") == "true"
}

test "a routine plays through, and leaves him at ease" {
  tab = open_show()
  tab.type("Stretch", "40")
  tab.click("Greet the Duchess")
  wait(6s)
  expect is_playing(tab, "Greet the Duchess") and sliders(tab) == ["100", "0", "0"]
  wait(3s)
  expect not is_playing(tab, "Greet the Duchess") and sliders(tab) == ["0", "0", "0"]
}

test "a routine stops when it's asked for again, replaced, or interrupted by a slider or a pull" {
  set_time_limit(2m)
  tab = open_show()
  tab.click("Hail a cab")
  wait(400ms)
  match each(0..4) {
    0 => tab.click("Hail a cab")
    1 => tab.click("Pick up a sixpence")
    2 => tab.type("Stretch", "0")
    else => {
      point_at(tab, face)
      tab.pointer_down()
      tab.pointer_up()
    }
  }

  wait(1500ms)
  expect not is_playing(tab, "Hail a cab") and tab.value("Stretch") == "0"
}

fn slider(label: Str) -> Text { role(:field, label) }

// How far down the page has been scrolled.
fn scroll_of(tab: BrowserTab) -> F64 { -tab.bounding_box(css("main")).y }

fn scroll_to_top(tab: BrowserTab) { tab.scroll_by(canvas, 0.0, -2000.0) }

// Puts a finger on a control, some share of the way along it, and makes these moves before lifting.
// It stops at the sides of a phone's screen.
fn touch(tab: BrowserTab, control: Str, share: F64, moves: [Vector]) {
  before = tab.bounding_box(control)
  var point = xy(before.width * share, before.height / 2.0)
  tab.finger_down(control, point.x, point.y)
  for move in moves {
    point += move
    now = tab.bounding_box(control)
    tab.finger_move(
      control,
      (before.x + point.x).clamp(0.0, 389.0) - now.x,
      before.y + point.y - now.y,
    )
  }

  tab.finger_up()
}

const up = xy(0.0, -150.0)

test "a swipe up from the Bow slider only scrolls, though a tap or a sideways drag sets it" {
  set_time_limit(2m)
  tab = open_on_touch_screen(390, 844)
  before = scroll_of(tab)
  touch(tab, slider("Bow"), 0.9, [up])
  wait(5s)
  expect scroll_of(tab) > before + 100.0
  expect sliders(tab) == ["0", "0", "0"] and seam_reports(tab) == as_delivered
  expect tab.is_visible("Dares (0 of 9)")

  scroll_to_top(tab)
  touch(tab, slider("Bow"), 0.9, [])
  expect bow_of(tab) > 70
  tab.tap("At ease")
  touch(tab, slider("Bow"), 0.5, [xy(-40.0, 0.0)])
  expect sliders(tab) == ["-100", "0", "0"]
}

test "a swipe up from a slider neither stops a routine nor closes a replay" {
  set_time_limit(2m)
  tab = open_on_touch_screen(390, 844)
  tab.tap("Hail a cab")
  touch(tab, slider("Squat"), 0.5, [up])
  expect is_playing(tab, "Hail a cab")
  wait(7s)
  expect book(tab) == cab_book

  tab.tap("Replay")
  scroll_to_top(tab)
  touch(tab, slider("Bow"), 0.9, [up])
  expect is_replaying(tab) and sliders(tab) == ["0", "0", "0"]
}

const gentle_pose = Pose { bow: 0.2, squat: 0.2, reach: 0.2 }

// The replay is open because anything that acts on the real show would close it.
fn open_replay_on_phone() -> BrowserTab {
  tab = open_on_touch_screen(390, 844)
  strike(tab, Pose { reach: 1.0 }, 2s)
  strike(tab, gentle_pose, 1s)
  tab.tap("Replay")
  tab
}

fn is_undisturbed(tab: BrowserTab) -> Bool {
  is_replaying(tab) and sliders(tab) == ["20", "20", "20"]
}

test "a swipe that scrolls the page does nothing else, wherever it starts and however it goes" {
  set_time_limit(3m)
  control = each(slider("Bow"), slider("Squat"), slider("Stretch"), "Hail a cab", "At ease")
  var rng = random.new(control.size)
  tab = open_replay_on_phone()
  top = scroll_of(tab)

  // A finger wobbles sideways as it lands, sets off some degrees from straight up, and then turns.
  for degrees in [0, 10, 20, 30, 40, 44, 45, 46, 50, 70] {
    for side in [-1.0, 1.0] {
      wobble = xy(side * F64(rng.below(3)) * 4.0, 0.0)
      angles = [side * F64(degrees) * pi / 180.0, (rng.float() - 0.5) * pi]
      touch(tab, control, 0.05 + 0.9 * rng.float(), [wobble] + angles.map(it => heading(it) * 40.0))
      if scroll_of(tab) > top {
        expect is_undisturbed(tab)
        scroll_to_top(tab)
      } else {
        expect degrees > 20
        strike(tab, gentle_pose, 0s)
        tab.tap("Replay")
      }
    }
  }
}

test "a second finger that lands on a slider while the page is scrolling doesn't set it" {
  tab = open_replay_on_phone()
  tab.finger_down("At ease", 10.0, 10.0)
  tab.finger_move("At ease", 10.0, -40.0)
  tab.finger_down(slider("Bow"), 70.0, 10.0, finger: 2)
  for finger in [2, 1] { tab.finger_up(finger: finger) }
  expect is_undisturbed(tab)
}

test "a slider follows a sideways finger before it lifts, and the keyboard and mouse after a swipe" {
  set_time_limit(2m)
  tab = open_on_touch_screen(390, 844)
  (bow, width) = (slider("Bow"), tab.bounding_box(slider("Bow")).width)
  tab.finger_down(bow, width / 2.0, 10.0)
  tab.finger_move(bow, width, 14.0)
  wait(1s)
  expect tab.value("Bow") == "100" and color_at(tab, hat_when_standing) == ""
  tab.finger_up()

  touch(tab, bow, 0.1, [xy(0.0, -40.0)])
  tab.press_in("Bow", "left")
  expect tab.value("Bow") == "99"
  scroll_to_top(tab)
  touch(tab, bow, 0.1, [xy(0.0, -40.0)])
  scroll_to_top(tab)
  tab.point_at(bow, width / 2.0, 10.0)
  tab.pointer_down()
  expect bow_of(tab).abs() <= 3
  tab.point_at(bow, -10.0, 60.0)
  expect tab.value("Bow") == "-100"
}
