import test_tabs { css, wait }
import ./helpers { open_show, strike }
import ./rules/pose { Pose }

with test_tabs

const nothing_yet = "Nothing has given way yet. Try a deeper bow."

test "the incident book tells of each run, newest first, until there's a new suit" {
  tab = open_show()
  tab.click("Incident book")
  expect tab.is_visible(nothing_yet)
  tab.click("Hail a cab")
  wait(7s)
  expect not tab.is_visible(nothing_yet)
  expect tab.texts(css(".incidents li"))
    == ["Waistcoat 5 buttons popped in 1.0 s", "Sleeve 10 stitches raced in 0.3 s"]
  tab.click("New suit")
  expect tab.is_visible(nothing_yet) and tab.count(css(".incidents li")) == 0
}

test "a dare is announced once, and stays won through a new suit and a reload" {
  tab = open_show()
  expect tab.is_visible("Dares (0 of 8)") and tab.count(css(".won")) == 0
  strike(tab, Pose { bow: -1.0 }, 2s)
  expect tab.count(css(".toast"), showing: "Dare won: Dinner Is Served") == 1
  tab.click("New suit")
  tab.reload()
  expect tab.is_visible("Dares (1 of 8)") and tab.texts(css(".won strong")) == ["Dinner Is Served"]
  strike(tab, Pose { bow: -1.0 }, 2s)
  expect tab.count(css(".toast")) == 0
}

test "a dare is still won, and only once, if the browser won't save it" {
  tab = open_show()
  tab.set_storage_full(true)
  strike(tab, Pose { bow: -1.0 }, 3s)
  expect tab.is_visible("Dares (1 of 8)") and tab.count(css(".toast"), showing: "Dare won") == 1
}

test "two tabs keep each other's dares" {
  (first, second) = (open_show(), open_show())
  strike(first, Pose { bow: -1.0 }, 0s)
  strike(second, Pose { bow: 0.8 }, 2s)
  expect first.texts(css(".won strong")) == ["A Glimpse", "Dinner Is Served"]
  expect second.texts(css(".won strong")) == ["A Glimpse", "Dinner Is Served"]
}
