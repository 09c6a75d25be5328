import test_tabs { BrowserTab, becomes_true, css, wait }
import ./helpers { open_show, point_at, seam_reports, strike }
import ./rules/pattern { Place, Spot }
import ./rules/pose { Pose }
import ./shape/figure { Figure }

with test_tabs

const nothing_yet = "Nothing has given way yet. Try a deeper bow."

test "the incident book tells of each run, newest first, until there's a new suit" {
  tab = open_show()
  tab.click("Incident book")
  expect tab.is_visible(nothing_yet)
  tab.click("Hail a cab")
  wait(7s)
  expect not tab.is_visible(nothing_yet)
  expect tab.texts(css(".incidents p"))
    == ["Waistcoat 5 buttons popped in 1.0 s", "Sleeve 10 stitches raced in 0.3 s"]
  tab.click("New suit")
  expect tab.is_visible(nothing_yet) and tab.count(css(".incidents li")) == 0
}

test "a dare is announced once, and stays won through a new suit and a reload" {
  tab = open_show()
  expect tab.is_visible("Dares (0 of 9)") and tab.count(css(".won")) == 0
  strike(tab, Pose { bow: -1.0 }, 2s)
  expect tab.count(css(".toast"), showing: "Dare won: Dinner Is Served") == 1
  tab.click("New suit")
  tab.reload()
  expect tab.is_visible("Dares (1 of 9)") and tab.texts(css(".won strong")) == ["Dinner Is Served"]
  strike(tab, Pose { bow: -1.0 }, 2s)
  expect tab.count(css(".toast")) == 0
}

test "a dare is still won, and only once, if the browser won't save it" {
  tab = open_show()
  tab.set_storage_full(true)
  strike(tab, Pose { bow: -1.0 }, 3s)
  expect tab.is_visible("Dares (1 of 9)") and tab.count(css(".toast"), showing: "Dare won") == 1
}

test "two tabs keep each other's dares" {
  (first, second) = (open_show(), open_show())
  strike(first, Pose { bow: -1.0 }, 0s)
  strike(second, Pose { bow: 0.8 }, 2s)
  expect first.texts(css(".won strong")) == ["A Glimpse", "Dinner Is Served"]
  expect second.texts(css(".won strong")) == ["A Glimpse", "Dinner Is Served"]
}

test "dares that were won before there was a ninth stay won" {
  tab = open_show()
  tab.store(:local, "progress", `{"won":["glimpse","savile_row"]}`)
  tab.reload()
  expect tab.is_visible("Dares (2 of 9)") and dares_won(tab) == ["A Glimpse", "Savile Row"]
}

fn dares_won(tab: BrowserTab) -> List<Text> { tab.texts(css(".won strong")) }

// How many stitches hold in the back, the seat and the trouser leg.
fn holding(tab: BrowserTab) -> List<Text> {
  reports = seam_reports(tab)
  [0, 3, 4].map(row => Text(reports[row].cut(' ').0))
}

fn play(tab: BrowserTab, routine: Str) {
  tab.click(routine)
  wait(9s)
}

fn sew_up_seat_by_needle(tab: BrowserTab) {
  figure = Figure(Pose {})
  tab.click("Sew")
  point_at(tab, figure.position_of(Spot { place: :seat, at: 0 }))
  tab.pointer_down()
  for spot in Place.seat.spots() { point_at(tab, figure.position_of(spot)) }
  tab.pointer_up()
}

test "sewing up a seat that split before the back wins nothing" {
  set_time_limit(2m)
  by_needle = each(false, true)
  tab = open_show()
  play(tab, "Greet the Duchess")
  expect holding(tab) == ["0", "0", "10"]
  if by_needle { sew_up_seat_by_needle(tab) } else { tab.click("Resew seat") }
  wait(1s)
  expect holding(tab) == ["0", "12", "10"]
  expect dares_won(tab) == ["A Glimpse"] and tab.is_visible("Dares (1 of 9)")
  expect tab.count(css(".toast"), showing: "Stuffing, No Shorts") == 0
}

test "a back that rips over whole trousers wins, and stays won after they tear and a reload" {
  set_time_limit(2m)
  tab = open_show()
  tab.click("Resew seat")
  play(tab, "Greet the Duchess")
  expect holding(tab) == ["0", "12", "10"] and dares_won(tab) == ["Stuffing, No Shorts"]
  strike(tab, Pose { squat: 1.0 }, 0s)
  expect becomes_true(8s, () => holding(tab)[2] != "10")
  tab.reload()
  expect dares_won(tab).has("Stuffing, No Shorts")
}

test "once the back is whole again, the player can try afresh" {
  set_time_limit(2m)
  is_new_suit = each(false, true)
  tab = open_show()
  play(tab, "Greet the Duchess")
  if is_new_suit { tab.click("New suit") }
  tab.click("Resew seat")
  tab.click("Tight")
  tab.click("Resew back")
  expect dares_won(tab) == ["A Glimpse"]
  play(tab, "Greet the Duchess")
  expect holding(tab) == ["0", "12", "10"]
  expect dares_won(tab) == ["A Glimpse", "Stuffing, No Shorts"]
}

test "a trouser leg that was torn beforehand spoils the back's rip, even once it's resewn" {
  set_time_limit(2m)
  tab = open_show()
  play(tab, "Pick up a sixpence")
  expect holding(tab) == ["12", "3", "0"]
  tab.click("Resew seat")
  play(tab, "Greet the Duchess")
  expect holding(tab) == ["0", "12", "0"]
  tab.click("Resew trouser leg")
  expect holding(tab) == ["0", "12", "10"] and dares_won(tab) == ["A Glimpse"]
}

test "resewing the seat halfway through the back's rip doesn't save it" {
  set_time_limit(2m)
  tab = open_show()
  tab.click("Loose")
  tab.click("Resew back")
  strike(tab, Pose { bow: 0.8 }, 8s)
  tab.click("At ease")
  expect holding(tab) == ["6", "5", "10"]
  wait(2s)
  tab.click("Elastic")
  tab.click("Resew seat")
  strike(tab, Pose { bow: 1.0 }, 8s)
  expect holding(tab) == ["0", "12", "10"] and dares_won(tab) == ["A Glimpse"]
}
