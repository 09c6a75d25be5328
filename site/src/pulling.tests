// Pulling him about on the stage.
import test_tabs { BrowserTab, wait }
import ./helpers {
  as_delivered, book, bow_of, canvas, color_at, face, hat_black, hat_when_standing, low_in_front,
  open_show, pixel_of, point_at, seam_reports, sliders, strike,
}
import ./rules/pose { Pose }
import ./shape/figure { Figure }
import ./shape/vector { Vector, xy }
import ./show/grip { Handle }

with test_tabs

test "pulling his head bows him, and he springs back to the sliders' pose when it's let go" {
  tab = open_show()
  tab.type("Stretch", "20")
  point_at(tab, face)
  tab.pointer_down()
  point_at(tab, low_in_front)
  wait(1s)
  expect sliders(tab) == ["100", "0", "20"] and color_at(tab, hat_when_standing) == ""
  tab.pointer_up()
  wait(1s)
  expect sliders(tab) == ["0", "0", "20"] and color_at(tab, hat_when_standing) == hat_black
}

// Presses the "Pull to bow" dot, and returns its pixel.
fn take_his_hat(tab: BrowserTab) -> Vector {
  dot = pixel_of(tab, Handle.head.position(Figure(Pose {})))
  tab.point_at(canvas, dot.x, dot.y)
  tab.pointer_down()
  dot
}

fn bow_when_pulled_to(tab: BrowserTab, pixel: Vector) -> Int {
  tab.point_at(canvas, pixel.x, pixel.y)
  bow_of(tab)
}

test "pulling his hat down bows him, and drifting left from there eases him back without a jump" {
  set_time_limit(3m)
  tab = open_show()
  dot = take_his_hat(tab)
  var bow = bow_when_pulled_to(tab, dot + xy(0.0, 200.0))
  expect bow >= 50
  for left in 1..=350 {
    next = bow_when_pulled_to(tab, dot + xy(-F64(left), 200.0))
    expect (next - bow).abs() <= 5
    bow = next
    if left == 20 {
      wait(2s)
      expect bow > 0 and seam_reports(tab)[2] == "5 of 5 holding, tight"
    }
  }
}

test "pulling his hat left leans him right back, and pulling it right and down bows him fully" {
  tab = open_show()
  dot = take_his_hat(tab)
  expect bow_of(tab) == 0
  expect bow_when_pulled_to(tab, dot + xy(-300.0, 0.0)) == -100
  wait(3s)
  expect seam_reports(tab)[2] == "0 of 5 holding, tight"
  tab.pointer_up()
  tab.click("New suit")
  expect bow_when_pulled_to(tab, take_his_hat(tab) + xy(350.0, 300.0)) == 100
}

test "lifting his head takes out the bow that he had, until it's let go" {
  tab = open_show()
  strike(tab, Pose { bow: 0.4 }, 2s)
  head = pixel_of(tab, Figure(Pose { bow: 0.4 }).head())
  tab.point_at(canvas, head.x, head.y)
  tab.pointer_down()
  expect bow_when_pulled_to(tab, head + xy(0.0, -200.0)) == 0
  wait(1s)
  tab.pointer_up()
  expect bow_of(tab) == 40
  wait(2s)
  expect book(tab) == []
}

test "a pull goes on from where it was when the window changes size, as when a phone is turned" {
  (width, height) = each((900, 800), (1280, 560), (390, 844), (844, 390))
  tab = open_show()
  pixel = take_his_hat(tab) + xy(-100.0, 200.0)
  bow = bow_when_pulled_to(tab, pixel)
  tab.resize(width, height)
  wait(400ms)
  expect (bow_when_pulled_to(tab, pixel + xy(0.0, 1.0)) - bow).abs() <= 5
  expect bow_when_pulled_to(tab, pixel + xy(0.0, 60.0)) > bow + 10
}

test "a pull ends when a menu opens over it, or the player takes up the needle" {
  tab = open_show()
  point_at(tab, face)
  tab.pointer_down()
  point_at(tab, low_in_front)
  expect tab.value("Bow") == "100"
  if each(true, false) {
    tab.fire_event(canvas, "contextmenu")
  } else {
    tab.press_in("Sew", "enter")
  }

  point_at(tab, xy(320.0, -110.0))
  expect tab.value("Bow") == "0"
}

// Hiding a tab takes the focus from its window, and the button is never seen to come up.
test "a pull ends each time that the window loses the focus" {
  tab = open_show()
  for _ in 0..2 {
    point_at(tab, face)
    tab.pointer_down()
    point_at(tab, low_in_front)
    expect tab.value("Bow") == "100"
    tab.hide()
    tab.show()
    point_at(tab, xy(320.0, -110.0))
    wait(2s)
    expect tab.value("Bow") == "0" and seam_reports(tab) == as_delivered
    tab.pointer_up()
  }
}

test "dragging the scenery does nothing, even across him" {
  tab = open_show()
  point_at(tab, xy(-250.0, -520.0))
  tab.pointer_down()
  point_at(tab, face)
  point_at(tab, low_in_front)
  expect sliders(tab) == ["0", "0", "0"]
}

const glove = xy(10.0, -265.0)

fn swipe(tab: BrowserTab, finger: Int, from: Vector, by: Vector) {
  (start, end) = (pixel_of(tab, from), pixel_of(tab, from + by))
  tab.finger_down(canvas, start.x, start.y, finger: finger)
  tab.finger_move(canvas, end.x, end.y, finger: finger)
}

test "two fingers pull at once, a third can't take a handle that's held, and a call frees him" {
  set_time_limit(2m)
  tab = open_show()
  swipe(tab, 1, glove, xy(0.0, -140.0))
  swipe(tab, 2, xy(-80.0, -220.0), xy(0.0, 60.0))
  expect sliders(tab) == ["0", "50", "50"]
  wait(1s)
  swipe(tab, 3, xy(-100.0, -160.0), xy(0.0, 100.0))
  expect sliders(tab) == ["0", "50", "50"]
  tab.cancel_touch()
  expect sliders(tab) == ["0", "0", "0"]
}

// A phone reports a long press as it would a right click, while the finger is still down.
test "a finger that rests on his head before it moves still pulls him" {
  tab = open_show()
  (start, end) = (pixel_of(tab, face), pixel_of(tab, low_in_front))
  tab.finger_down(canvas, start.x, start.y)
  tab.fire_event(canvas, "contextmenu")
  tab.finger_move(canvas, end.x, end.y)
  expect tab.value("Bow") == "100"
}

test "a hint goes away once its handle has been used, and the others stay" {
  (bow_hint, squat_hint) = (xy(-159.0, -576.0), xy(-174.0, -119.0))
  tab = open_show()
  expect color_at(tab, bow_hint) != "" and color_at(tab, squat_hint) != ""
  point_at(tab, face)
  tab.pointer_down()
  point_at(tab, face + xy(50.0, 0.0))
  tab.pointer_up()
  wait(1s)
  expect color_at(tab, bow_hint) == "" and color_at(tab, squat_hint) != ""
}
