import test_tabs { wait }
import ./helpers {
  book, color_at, dares_won, face, hat_black, hat_when_standing, is_playing, open_show,
  play_routine, point_at, sliders,
}

with test_tabs

test "the slider bends him, and At ease stands him up again" {
  tab = open_show()
  expect color_at(tab, hat_when_standing) == hat_black
  tab.type("Bow", "100")
  wait(1s)
  expect color_at(tab, hat_when_standing) == ""
  tab.click("At ease")
  wait(1s)
  expect tab.value("Bow") == "0" and color_at(tab, hat_when_standing) == hat_black
}

test "a routine plays through, and leaves him at ease" {
  tab = open_show()
  tab.type("Stretch", "40")
  tab.click("Greet the Duchess")
  wait(6s)
  expect is_playing(tab, "Greet the Duchess") and sliders(tab) == ["100", "0", "0"]
  wait(3s)
  expect not is_playing(tab, "Greet the Duchess") and sliders(tab) == ["0", "0", "0"]
}

test "a routine stops when it's asked for again, replaced, or interrupted by a slider or a pull" {
  set_time_limit(2m)
  tab = open_show()
  tab.click("Hail a cab")
  wait(400ms)
  match each(0..4) {
    0 => tab.click("Hail a cab")
    1 => tab.click("Pick up a sixpence")
    2 => tab.type("Stretch", "0")
    else => {
      point_at(tab, face)
      tab.pointer_down()
      tab.pointer_up()
    }
  }

  wait(1500ms)
  expect not is_playing(tab, "Hail a cab") and tab.value("Stretch") == "0"
}

test "picking up a sixpence splits the seat, and then the trouser leg" {
  set_time_limit(2m)
  tab = open_show()
  play_routine(tab, "Pick up a sixpence")
  expect book(tab)
    == ["Trouser leg 10 stitches raced in 0.3 s", "Seat 9 stitches ticked along in 1.1 s"]
  expect tab.is_visible("Mend 19 with elastic")
}

test "the morning exercises split the seat and then the back, and win only A Glimpse" {
  set_time_limit(2m)
  tab = open_show()
  play_routine(tab, "Morning exercises")
  expect book(tab) == ["Back 12 stitches raced in 0.4 s", "Seat 12 stitches ticked along in 1.3 s"]
  expect dares_won(tab) == ["A Glimpse"]
}
