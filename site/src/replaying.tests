import test_tabs { BrowserTab, css, wait }
import ./helpers {
  as_delivered, bars_colored, book, click_all, color_at, dares_won, duchess_book, face, gauge_bar,
  hat_when_standing, holding, is_replaying, loose_blue, open_show, play_routine, point_at,
  replay_button, replay_caption, seam_reports, sliders, stitch, strike,
}
import ./rules/pattern { Spot }
import ./rules/pose { Pose }
import ./shape/figure { Figure }
import ./shape/vector { xy }

with test_tabs

test "the stage's button replays the top run slowly, which waits at its end" {
  set_time_limit(2m)
  tab = open_show()
  expect tab.is_disabled("Replay")
  play_routine(tab, "Greet the Duchess")
  expect not is_replaying(tab) and color_at(tab, hat_when_standing) != ""
  tab.click("Replay")
  expect is_replaying(tab) and holding(tab, [:back, :seat]) == [12, 1] and replay_caption(tab) == ""
  expect tab.is_disabled("Alter and mend")
  wait(6600ms)
  expect tab.is_visible("Pause") and color_at(tab, hat_when_standing) == ""
  wait(1s)
  expect tab.is_visible("Play")
    and holding(tab, [:back, :seat]) == [0, 0]
    and tab.is_disabled("Next snap")
  expect replay_caption(tab) == "Snap 12 of 12: Back, stitch 1, 9292 g against a limit of 1830 g"
  wait(3s)
  expect is_replaying(tab) and color_at(tab, hat_when_standing) == ""

  tab.click("Play")
  tab.click("Pause")
  wait(4s)
  expect holding(tab, [:back, :seat]) == [12, 1]
}

// Presses Next snap for as long as it can be, and lists the captions.
fn captions_of_later_snaps(tab: BrowserTab) -> List<Text> {
  var captions = List<Text>()
  while tab.is_enabled("Next snap") {
    tab.click("Next snap")
    captions.push(replay_caption(tab))
  }

  captions
}

fn stitch_in(caption: Str) -> Int {
  caption.split(',').list()[1].strip_prefix(" stitch ")?.to_int() else panic("it names no stitch")
}

test "the seat's run is stepped through from the book, and then plays on into the back's" {
  set_time_limit(2m)
  tab = open_show()
  play_routine(tab, "Greet the Duchess")
  tab.click(replay_button(tab, "Seat"))
  tab.click("Next snap")
  wait(2s)
  expect replay_caption(tab) == "Snap 1 of 12: Seat, stitch 6, 573 g against a limit of 502 g"
  expect holding(tab, [:back, :seat]) == [12, 11] and tab.is_disabled("Previous snap")

  captions = captions_of_later_snaps(tab)
  expect captions.map(stitch_in) == [5, 7, 8, 4, 3, 9, 2, 1, 10, 11, 12]
  expect captions[0] == "Snap 2 of 12: Seat, stitch 5, 706 g against a limit of 561 g"
  expect captions[10] == "Snap 12 of 12: Seat, stitch 12, 828 g against a limit of 604 g"
  tab.click("Play")
  wait(1s)
  expect holding(tab, [:back, :seat]) == [8, 0] and replay_caption(tab) == captions[10]
  for earlier in [10, 9] {
    tab.click("Previous snap")
    expect replay_caption(tab) == captions[earlier]
  }
}

test "later sewing makes no difference to a replay, and the replay none to the suit" {
  set_time_limit(2m)
  tab = open_show()
  play_routine(tab, "Greet the Duchess")
  tab.click("Resew back")
  tab.click("Resew seat")
  tab.click(replay_button(tab, "Back"))
  expect seam_reports(tab)[0] == "12 of 12 holding, tight" and tab.is_disabled("Nothing to mend")
  captions = captions_of_later_snaps(tab)
  expect captions.map(stitch_in) == [7, 6, 5, 4, 8, 9, 10, 3, 2, 11, 12, 1]
  expect captions[0] == "Snap 1 of 12: Back, stitch 7, 1848 g against a limit of 1672 g"
  expect captions[1] == "Snap 2 of 12: Back, stitch 6, 2559 g against a limit of 1865 g"

  // The button that had the focus has just been disabled.
  tab.press("escape")
  wait(1s)
  expect [0, 3].all(row => seam_reports(tab)[row] == "12 of 12 holding, elastic")
  expect book(tab) == duchess_book and dares_won(tab) == ["A Glimpse"]
}

test "the run's latest snap is marked on him and in the gauge, from its first snap on" {
  set_time_limit(2m)
  tab = open_show()

  // He's brought to a standstill just short of the rip, so that he hardly moves as it begins.
  for bow in [0.5, 0.6, 0.65] { strike(tab, Pose { bow }, 2s) }
  wait(2s)
  tab.click("Replay")
  expect tab.count(css(".marked")) == 0
  for at in [5, 4] {
    tab.click("Next snap")
    wait(200ms)
    expect tab.count(css(".marked")) == 1
    expect tab.count(gauge_bar(:seat, at + 1, part: ".marked")) == 1
    center = Figure(Pose { bow: 0.65 }).position_of(Spot { place: :seat, at })
    expect [-19.0, 19.0].all(y => color_at(tab, center + xy(0.0, y)) == "#ff5cf0")
  }

  tab.click("Close")
  expect tab.count(css(".marked")) == 0
}

test "a routine waits for a replay, and the book ends up as if there had been none" {
  set_time_limit(2m)
  tab = open_show()
  tab.click("Greet the Duchess")
  wait(4s)
  before = (seam_reports(tab), sliders(tab), book(tab))
  tab.click("Replay")
  wait(10s)
  tab.click("Close")
  expect (seam_reports(tab), sliders(tab), book(tab)) == before and not is_replaying(tab)
  wait(5s)
  expect book(tab) == duchess_book and dares_won(tab) == ["A Glimpse"]
}

test "a press on the stage only closes a replay, and Mend and New suit act on the real suit" {
  set_time_limit(2m)
  tab = open_show()
  play_routine(tab, "Greet the Duchess")
  tab.click("Replay")
  tab.click("Sew")
  wait(400ms)
  expect is_replaying(tab)
  point_at(tab, stitch(:back, 6))
  tab.pointer_down()
  wait(400ms)
  point_at(tab, stitch(:back, 9))
  tab.pointer_up()
  expect not is_replaying(tab) and holding(tab, [:back, :seat]) == [0, 0]

  tab.click("Replay")
  tab.click("Mend 24 with elastic")
  expect not is_replaying(tab) and holding(tab, [:back, :seat]) == [12, 12]

  tab.click("Replay")
  tab.click("New suit")
  expect not is_replaying(tab) and book(tab) == [] and tab.is_disabled("Replay")
}

test "a control that poses or sews ends a replay and then acts, and the others leave it open" {
  set_time_limit(2m)
  tab = open_show()
  play_routine(tab, "Greet the Duchess")
  tab.click("Replay")
  click_all(tab, ["Loose", "Sew", "Pull", "Mute", "Incident book"])
  expect is_replaying(tab)

  tab.type("Squat", "10")
  expect not is_replaying(tab) and sliders(tab) == ["0", "10", "0"]
  tab.click("Replay")
  tab.click("At ease")
  expect not is_replaying(tab) and sliders(tab) == ["0", "0", "0"]
  tab.click("Replay")
  tab.click("Resew seat")
  expect not is_replaying(tab) and holding(tab, [:back, :seat]) == [0, 12]
  tab.click("Replay")
  tab.click("Hail a cab")
  expect not is_replaying(tab) and tab.attribute("Hail a cab", "aria-pressed") == "true"
}

test "opening a replay lets go of a pull, or of the needle" {
  set_time_limit(2m)
  tab = open_show()
  strike(tab, Pose { reach: 1.0 }, 2s)
  strike(tab, Pose {}, 2s)
  tab.click(each("Pull", "Sew"))
  point_at(tab, face)
  tab.pointer_down()
  tab.press_in("Replay", "enter")
  tab.press("escape")
  wait(400ms)
  point_at(tab, stitch(:seat, 6))
  expect sliders(tab) == ["0", "0", "0"] and seam_reports(tab)[3] == as_delivered[3]
}

test "the focus goes to the replay's controls, and back to the button that opened it" {
  set_time_limit(2m)
  tab = open_show()
  play_routine(tab, "Greet the Duchess")
  for button in ["Replay", replay_button(tab, "Seat")] {
    tab.press_in(button, "enter")
    expect tab.is_focused("Pause")
    tab.press("escape")
    expect tab.is_focused(button) and not is_replaying(tab)
    tab.press("enter")
    tab.press_in("Close", "enter")
    expect tab.is_focused(button) and not is_replaying(tab)
  }
}

// Hails a cab, replays the first run that it causes, and alters the stitch that started that.
fn alter_after_a_cab(tab: BrowserTab) -> Text {
  earlier_runs = book(tab).size
  play_routine(tab, "Hail a cab")
  button = css(".incidents li:nth-last-child({earlier_runs + 1}) button")
  tab.press_in(button, "enter")

  // From Pause, the next that's enabled is Next snap, and then Alter and mend.
  for key in ["tab", "enter"] { tab.press(key) }
  culprit = replay_caption(tab)
  for key in ["tab", "enter"] { tab.press(key) }
  expect not is_replaying(tab) and tab.is_disabled("Nothing to mend") and tab.is_focused(button)
  culprit.cut(':').1 else panic("there was no caption")
}

test "four alterations, made from the keyboard, win A Stitch in Time" {
  set_time_limit(3m)
  tab = open_show()
  expect alter_after_a_cab(tab) == " Sleeve, stitch 2, 1704 g against a limit of 1584 g"
  expect seam_reports(tab)[1..3] == ["10 of 10 holding, mixed", "5 of 5 holding, tight"]
  expect alter_after_a_cab(tab) == " Sleeve, stitch 4, 1740 g against a limit of 1672 g"
  expect alter_after_a_cab(tab) == " Waistcoat, button 3, 2010 g against a limit of 1760 g"
  expect alter_after_a_cab(tab) == " Waistcoat, button 4, 1844 g against a limit of 1619 g"

  // Resewing the leg spoils a cab, though it's put back. The one after is left alone.
  runs = book(tab)
  click_all(tab, ["Hail a cab", "Resew trouser leg", "Tight", "Resew trouser leg"])

  wait(7s)
  tab.click("Hail a cab")
  wait(5600ms)
  expect not dares_won(tab).has("A Stitch in Time")
  wait(800ms)
  expect dares_won(tab).has("A Stitch in Time")
  expect book(tab) == runs and tab.is_disabled("Nothing to mend")
}

test "an alteration is in the thread that's chosen during the replay, even if it's been mended" {
  set_time_limit(2m)
  tab = open_show()
  play_routine(tab, "Hail a cab")
  tab.click("Tight")
  tab.click("Mend 15 with tight")
  click_all(tab, ["Replay", "Next snap", "Next snap", "Loose", "Alter and mend"])

  expect bars_colored(tab, :waistcoat, loose_blue) == [4]
}

test "the keyboard keeps its place when stepping disables the button that it's on" {
  set_time_limit(2m)
  tab = open_show()
  play_routine(tab, "Hail a cab")
  tab.press_in("Replay", "enter")
  tab.press("tab")
  for _ in 0..7 { tab.press("space") }
  wait(400ms)
  expect replay_caption(tab).starts_with("Snap 5 of 5: Waistcoat, button 5, ")
    and tab.is_visible("Play")
  tab.press("shift+tab")
  tab.press("enter")
  expect replay_caption(tab).starts_with("Snap 4 of 5: Waistcoat, button 1, ")
}
