import test_tabs { css, wait }
import ./helpers { open_show }

with test_tabs

const nothing_yet = "Nothing has given way yet. Try a deeper bow."

test "the incident book tells of each run, newest first, until there's a new suit" {
  tab = open_show()
  expect tab.is_visible(nothing_yet)
  tab.click("Hail a cab")
  wait(7s)
  expect not tab.is_visible(nothing_yet)
  expect tab.texts(css(".incidents li"))
    == ["Waistcoat 5 buttons popped in 1.0 s", "Sleeve 10 stitches raced in 0.3 s"]
  tab.click("New suit")
  expect tab.is_visible(nothing_yet) and tab.count(css(".incidents li")) == 0
}
