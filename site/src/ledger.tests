import test_tabs { becomes_true, css, wait }
import ./helpers {
  begin_stroke, book, cab_book, dares_won, holding, open_show, play_routine, strike,
}
import ./rules/pattern { Place }
import ./rules/pose { Pose }

with test_tabs

const nothing_yet = "Nothing has given way yet. Try a deeper bow."

test "the incident book tells of each run, newest first, until there's a new suit" {
  tab = open_show()
  tab.click("Incident book")
  expect tab.is_visible(nothing_yet)
  play_routine(tab, "Hail a cab")
  expect not tab.is_visible(nothing_yet)
  expect book(tab) == cab_book
  tab.click("New suit")
  expect tab.is_visible(nothing_yet) and tab.count(css(".incidents li")) == 0
}

test "a dare is announced once, and stays won through a new suit and a reload" {
  tab = open_show()
  expect tab.is_visible(css(".dares"))
  expect tab.is_visible("Dares (0 of 9)") and tab.count(css(".won")) == 0
  strike(tab, Pose { bow: -1.0 }, 2s)
  expect tab.count(css(".toast"), showing: "Dare won: Dinner Is Served") == 1
  tab.click("New suit")
  tab.reload()
  expect tab.is_visible(css(".dares"))
  expect tab.is_visible("Dares (1 of 9)") and dares_won(tab) == ["Dinner Is Served"]
  strike(tab, Pose { bow: -1.0 }, 2s)
  expect tab.count(css(".toast")) == 0
}

test "a dare is still won, and only once, if the browser won't save it" {
  tab = open_show()
  tab.set_storage_full(true)
  strike(tab, Pose { bow: -1.0 }, 3s)
  expect tab.is_visible("Dares (1 of 9)") and tab.count(css(".toast"), showing: "Dare won") == 1
}

test "two tabs keep each other's dares" {
  (first, second) = (open_show(), open_show())
  strike(first, Pose { bow: -1.0 }, 0s)
  strike(second, Pose { bow: 0.8 }, 2s)
  expect dares_won(first) == ["A Glimpse", "Dinner Is Served"]
  expect dares_won(second) == ["A Glimpse", "Dinner Is Served"]
}

test "dares that were won before there was a ninth stay won" {
  tab = open_show()
  tab.store(:local, "progress", `{"won":["glimpse","savile_row"]}`)
  tab.reload()
  expect tab.is_visible("Dares (2 of 9)") and dares_won(tab) == ["A Glimpse", "Savile Row"]
}

const back_and_trousers = [Place.back, :seat, :leg]

test "sewing up a seat that split before the back wins nothing" {
  set_time_limit(2m)
  by_needle = each(false, true)
  tab = open_show()
  play_routine(tab, "Greet the Duchess")
  expect holding(tab, back_and_trousers) == [0, 0, 10]
  if by_needle {
    tab.click("Sew")
    begin_stroke(tab, :seat, 12)
    tab.pointer_up()
  } else {
    tab.click("Resew seat")
  }

  wait(1s)
  expect holding(tab, back_and_trousers) == [0, 12, 10]
  expect dares_won(tab) == ["A Glimpse"] and tab.is_visible("Dares (1 of 9)")
  expect tab.count(css(".toast"), showing: "Stuffing, No Shorts") == 0
}

test "a back that rips over whole trousers wins, and stays won after they tear and a reload" {
  set_time_limit(2m)
  tab = open_show()
  tab.click("Resew seat")
  play_routine(tab, "Greet the Duchess")
  expect holding(tab, back_and_trousers) == [0, 12, 10]
    and dares_won(tab) == ["Stuffing, No Shorts"]
  strike(tab, Pose { squat: 1.0 }, 0s)
  expect becomes_true(8s, () => holding(tab, [:leg]) != [10])
  tab.reload()
  expect dares_won(tab).has("Stuffing, No Shorts")
}

test "once the back is whole again, the player can try afresh" {
  set_time_limit(2m)
  is_new_suit = each(false, true)
  tab = open_show()
  play_routine(tab, "Greet the Duchess")
  if is_new_suit { tab.click("New suit") }
  tab.click("Resew seat")
  tab.click("Tight")
  tab.click("Resew back")
  expect dares_won(tab) == ["A Glimpse"]
  play_routine(tab, "Greet the Duchess")
  expect holding(tab, back_and_trousers) == [0, 12, 10]
  expect dares_won(tab) == ["A Glimpse", "Stuffing, No Shorts"]
}

test "a trouser leg that was torn beforehand spoils the back's rip, even once it's resewn" {
  set_time_limit(2m)
  tab = open_show()
  play_routine(tab, "Pick up a sixpence")
  expect holding(tab, back_and_trousers) == [12, 3, 0]
  tab.click("Resew seat")
  play_routine(tab, "Greet the Duchess")
  expect holding(tab, back_and_trousers) == [0, 12, 0]
  tab.click("Resew trouser leg")
  expect holding(tab, back_and_trousers) == [0, 12, 10] and dares_won(tab) == ["A Glimpse"]
}

test "resewing the seat halfway through the back's rip doesn't save it" {
  set_time_limit(2m)
  tab = open_show()
  tab.click("Loose")
  tab.click("Resew back")
  strike(tab, Pose { bow: 0.8 }, 8s)
  tab.click("At ease")
  expect holding(tab, back_and_trousers) == [6, 5, 10]
  wait(2s)
  tab.click("Elastic")
  tab.click("Resew seat")
  strike(tab, Pose { bow: 1.0 }, 8s)
  expect holding(tab, back_and_trousers) == [0, 12, 10] and dares_won(tab) == ["A Glimpse"]
}
