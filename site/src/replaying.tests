import test_tabs { BrowserTab, css, wait }
import ./helpers {
  as_delivered, book, canvas, color_at, open_show, point_at, replay_button, seam_reports, sliders,
  strike,
}
import ./rules/pattern { Spot }
import ./rules/pose { Pose }
import ./shape/figure { Figure }
import ./shape/vector { xy }

with test_tabs

const duchess_book: List<Text> = [
  "Back 12 stitches raced in 0.4 s",
  "Seat 12 stitches ticked along in 3.3 s",
]

const hat_when_standing = xy(0.0, -640.0)

fn after(routine: Str) -> BrowserTab {
  tab = open_show()
  tab.click(routine)
  wait(9s)
  tab
}

// Whether the stage says so.
fn is_replaying(tab: BrowserTab) -> Bool { tab.texts(css(".stage .replay-sign")) == ["Replay"] }

// How many stitches the gauges say are holding, in the back and the seat.
fn holding(tab: BrowserTab) -> (Text, Text) {
  reports = seam_reports(tab)
  (Text(reports[0].cut(' ').0), Text(reports[3].cut(' ').0))
}

fn dares_won(tab: BrowserTab) -> List<Text> {
  tab.click(css("[role=tab]", showing: "Dares"))
  tab.texts(css(".won strong"))
}

test "the stage's button replays the top run slowly, which waits at its end" {
  set_time_limit(2m)
  tab = open_show()
  expect tab.is_disabled("Replay")
  tab.click("Greet the Duchess")
  wait(9s)
  expect not is_replaying(tab) and color_at(tab, hat_when_standing) != ""
  tab.click("Replay")
  expect is_replaying(tab) and holding(tab) == ("12", "1")
  wait(6600ms)
  expect tab.is_visible("Pause") and color_at(tab, hat_when_standing) == ""
  wait(1s)
  expect tab.is_visible("Play") and holding(tab) == ("0", "0")
  wait(3s)
  expect is_replaying(tab) and color_at(tab, hat_when_standing) == ""

  tab.click("Play")
  tab.click("Pause")
  wait(4s)
  expect holding(tab) == ("12", "1")
}

test "a routine waits for a replay, and the book ends up as if there had been none" {
  set_time_limit(2m)
  tab = open_show()
  tab.click("Greet the Duchess")
  wait(4s)
  before = (seam_reports(tab), sliders(tab), book(tab))
  tab.click("Replay")
  wait(10s)
  tab.click("Close")
  expect (seam_reports(tab), sliders(tab), book(tab)) == before and not is_replaying(tab)
  wait(5s)
  expect book(tab) == duchess_book and dares_won(tab) == ["A Glimpse"]
}

test "a press on the stage only closes a replay, and Mend and New suit act on the real suit" {
  set_time_limit(2m)
  tab = after("Greet the Duchess")
  tab.click("Replay")
  tab.click("Sew")
  wait(400ms)
  expect is_replaying(tab)
  point_at(tab, Figure(Pose {}).position_of(Spot { place: :back, at: 5 }))
  tab.pointer_down()
  wait(400ms)
  point_at(tab, Figure(Pose {}).position_of(Spot { place: :back, at: 8 }))
  tab.pointer_up()
  expect not is_replaying(tab) and holding(tab) == ("0", "0")

  tab.click("Replay")
  tab.click("Mend 24 with elastic")
  expect not is_replaying(tab) and holding(tab) == ("12", "12")

  tab.click("Replay")
  tab.click("New suit")
  expect not is_replaying(tab) and book(tab) == [] and tab.is_disabled("Replay")
}

test "a control that poses or sews ends a replay and then acts, and the others leave it open" {
  set_time_limit(2m)
  tab = after("Greet the Duchess")
  tab.click("Replay")
  for control in ["Loose", "Sew", "Pull", "Mute", "Incident book"] { tab.click(control) }
  expect is_replaying(tab)

  tab.type("Squat", "10")
  expect not is_replaying(tab) and sliders(tab) == ["0", "10", "0"]
  tab.click("Replay")
  tab.click("At ease")
  expect not is_replaying(tab) and sliders(tab) == ["0", "0", "0"]
  tab.click("Replay")
  tab.click("Resew seat")
  expect not is_replaying(tab) and holding(tab) == ("0", "12")
  tab.click("Replay")
  tab.click("Hail a cab")
  expect not is_replaying(tab) and tab.attribute("Hail a cab", "aria-pressed") == "true"
}

test "opening a replay lets go of a pull, or of the needle" {
  set_time_limit(2m)
  tab = open_show()
  strike(tab, Pose { reach: 1.0 }, 2s)
  strike(tab, Pose {}, 2s)
  tab.click(each("Pull", "Sew"))
  point_at(tab, xy(10.0, -520.0))
  tab.pointer_down()
  tab.press_in("Replay", "enter")
  tab.press("escape")
  wait(400ms)
  point_at(tab, Figure(Pose {}).position_of(Spot { place: :seat, at: 5 }))
  expect sliders(tab) == ["0", "0", "0"] and seam_reports(tab)[3] == as_delivered[3]
}

test "the focus goes to the replay's controls, and back to the button that opened it" {
  set_time_limit(2m)
  tab = after("Greet the Duchess")
  for button in ["Replay", replay_button(tab, "Seat")] {
    tab.press_in(button, "enter")
    expect tab.is_focused("Pause")
    tab.press("escape")
    expect tab.is_focused(button) and not is_replaying(tab)
    tab.press("enter")
    tab.press_in("Close", "enter")
    expect tab.is_focused(button) and not is_replaying(tab)
  }
}
