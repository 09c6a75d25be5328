import test_tabs { css, wait }
import ./helpers { canvas, color_at, open_show, point_at, sliders }
import ./shape/vector { xy }

with test_tabs

test "on a phone, upright or on its side, everything fits and he can still be pulled" {
  set_time_limit(2m)
  (width, height) = each((360, 700), (844, 390))
  tab = open_show()
  tab.resize(width, height, pixel_ratio: 2.0)
  wait(500ms)
  expect not tab.overflows_horizontally(css("html"))
  expect tab.bounding_boxes(css("input[type=range]")).all(box => box.width > 60.0)
  expect color_at(tab, xy(0.0, -640.0)) == "#2b2230"

  point_at(tab, xy(10.0, -520.0))
  tab.pointer_down()
  point_at(tab, xy(330.0, -100.0))
  expect sliders(tab) == ["100", "0", "0"]
  tab.pointer_up()

  // The stage stays in view while the player is at the workbench.
  tab.click("New suit")
  expect tab.bounding_box(canvas).y >= 0.0
}

test "he's still on the stage when a laptop's window is zoomed to 400%" {
  tab = open_show()
  tab.resize(320, 256, pixel_ratio: 4.0)
  wait(500ms)
  expect tab.bounding_box(canvas).width > 100.0
  expect color_at(tab, xy(0.0, -640.0)) == "#2b2230"
}

test "the page survives someone pressing things at random" {
  set_time_limit(3m)
  open_show().run_random_steps(40)
}
