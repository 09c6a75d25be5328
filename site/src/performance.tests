import test_tabs { BrowserTab, css, wait }
import ./helpers { as_delivered, book, open_show, replay_button, seam_reports, strike }

with test_tabs

fn click_all(tab: BrowserTab, controls: [Str]) {
  for control in controls { tab.click(control) }
}

fn is_replaying(tab: BrowserTab) -> Bool { tab.count(css(".replay")) == 1 }

test "Undo gives back the thread that was there, whichever is chosen now" {
  tab = open_show()
  expect tab.is_disabled("Undo")
  click_all(tab, ["Resew back", "Loose", "Sew", "Undo"])
  expect seam_reports(tab) == as_delivered and tab.is_disabled("Undo")
  expect tab.is_checked("Loose") and tab.attribute("Sew", "aria-pressed") == "true"
}

test "Undo goes back past a routine, and past a sewing that changed no thread" {
  set_time_limit(2m)
  tab = open_show()
  click_all(tab, ["Resew sleeve", "Resew waistcoat", "Hail a cab"])
  wait(7s)
  expect book(tab) == []
  click_all(tab, ["Tight", "Resew back", "Undo"])
  expect seam_reports(tab)[1..3] == ["10 of 10 holding, elastic", "5 of 5 holding, tight"]
  tab.click("Undo")
  expect seam_reports(tab) == as_delivered and tab.is_disabled("Undo")
}

test "a routine carries on through Undo, and goes as it would in a new suit" {
  set_time_limit(2m)
  tab = open_show()
  click_all(tab, ["Resew back", "Greet the Duchess"])
  wait(600ms)
  tab.click("Undo")
  wait(9s)
  expect book(tab) == ["Back 12 stitches raced in 0.4 s", "Seat 12 stitches ticked along in 3.3 s"]
}

test "Undo closes a replay, takes back an alteration, and leaves the book and the replay alone" {
  set_time_limit(2m)
  tab = open_show()
  tab.click("Hail a cab")
  wait(7s)
  lines = book(tab)
  click_all(tab, ["Tight", "Mend 15 with tight", "Elastic"])
  expect lines.size == 2 and tab.is_disabled("Undo")
  click_all(tab, [replay_button(tab, "Sleeve"), "Next snap"])
  at_first_snap = (seam_reports(tab), tab.texts(css(".replay p")))
  tab.click("Alter and mend")
  expect seam_reports(tab)[1] == "10 of 10 holding, mixed"

  tab.click("Replay")
  expect is_replaying(tab)
  tab.click("Undo")
  expect not is_replaying(tab) and seam_reports(tab) == as_delivered and book(tab) == lines
  click_all(tab, [replay_button(tab, "Sleeve"), "Next snap"])
  expect (seam_reports(tab), tab.texts(css(".replay p"))) == at_first_snap
}

test "Undo goes back twenty sewings, and none after New suit or a reload" {
  set_time_limit(2m)
  tab = open_show()
  for turn in 0..21 {
    click_all(tab, [if turn % 2 == 0 { "Elastic" } else { "Loose" }, "Resew trouser leg"])
  }

  // This one changes no thread, so it doesn't push out the oldest.
  tab.click("Resew trouser leg")
  for turn in 0..20 {
    tab.click("Undo")
    restored = if turn % 2 == 0 { "loose" } else { "elastic" }
    expect seam_reports(tab)[4] == "10 of 10 holding, {restored}"
  }

  expect tab.is_disabled("Undo")
  click_all(tab, ["Resew back", "New suit"])
  expect tab.is_disabled("Undo")
  tab.click("Resew back")
  tab.reload()
  expect tab.is_disabled("Undo")
}

test "Undo neither rips what was mended, nor mends what has ripped since" {
  set_time_limit(2m)
  tab = open_show()
  click_all(tab, ["Loose", "Resew sleeve"])
  strike(tab, Pose { reach: 1.0 }, 4s)
  strike(tab, Pose {}, 2s)
  expect seam_reports(tab)[1] == "1 of 10 holding, loose"
  tab.click("Undo")
  expect seam_reports(tab)[1] == "1 of 10 holding, tight"
  click_all(tab, ["Elastic", "Mend 9 with elastic", "Undo"])
  wait(1s)
  expect seam_reports(tab) == as_delivered and tab.is_disabled("Undo")
}

test "Undo works from the keyboard, which goes on to New suit once it's disabled" {
  tab = open_show()
  click_all(tab, ["Resew back", "Resew trouser leg"])
  tab.press("tab")
  expect tab.is_focused("Undo")
  for key in ["enter", "space"] { tab.press(key) }
  expect seam_reports(tab) == as_delivered and tab.is_disabled("Undo")
  tab.press("tab")
  expect tab.is_focused("New suit")
}
