import test_tabs { BoundingBox, BrowserTab, becomes_true, css, wait }
import ./helpers {
  book, cab_book, canvas, color_at, face, hat_black, hat_when_standing, is_replaying, low_in_front,
  open_on_touch_screen, open_show, play_routine, point_at, replay_button, seam_reports, sliders,
  strike, tear_to_rags,
}
import ./rules/pose { Pose, utmost }
import ./rules/thread { Thread }

with test_tabs

test "on a phone, upright or on its side, everything fits and he can still be pulled" {
  set_time_limit(2m)
  (width, height) = each((360, 700), (844, 390))
  tab = open_show()
  tab.resize(width, height, pixel_ratio: 2.0)
  wait(500ms)
  expect not tab.overflows_horizontally(css("html"))
  expect tab.bounding_boxes(css("input[type=range]")).all(box => box.width > 60.0)
  expect color_at(tab, hat_when_standing) == hat_black

  point_at(tab, face)
  tab.pointer_down()
  point_at(tab, low_in_front)
  expect sliders(tab) == ["100", "0", "0"]
  tab.pointer_up()

  // The stage stays in view while the player is at the workbench.
  tab.click("New suit")
  expect tab.bounding_box(canvas).y >= 0.0
}

test "he's still on the stage when a laptop's window is zoomed to 400%" {
  tab = open_show()
  tab.resize(320, 256, pixel_ratio: 4.0)
  wait(500ms)
  expect tab.bounding_box(canvas).width > 100.0
  expect color_at(tab, hat_when_standing) == hat_black
}

// The sizes lie on each side of those at which the layout changes.
test "in a window of any shape, the stage has room and nothing spills sideways" {
  set_time_limit(2m)
  tab = open_show()
  for width in [320, 400, 480, 559, 560, 832, 833, 1920] {
    for height in [256, 340, 512, 513, 1080] {
      tab.resize(width, height)
      wait(200ms)
      stage = tab.bounding_box(canvas)
      expect min(stage.width, stage.height) >= 130.0 and not tab.overflows_horizontally(css("html"))
    }
  }
}

fn is_within(box: BoundingBox, width: Int, height: Int) -> Bool {
  0.0 <= box.x <= F64(width) - box.width and 0.0 <= box.y <= F64(height) - box.height
}

test "Undo fits beside New suit on a phone, even when Mend's label is at its longest" {
  set_time_limit(2m)
  tab = open_show()
  tab.click("Resew trouser leg")
  strike(tab, Pose { reach: 1.0 }, 2s)
  expect tab.is_visible("Mend 10 with elastic")
  for (width, height) in [(320, 480), (360, 700), (385, 800), (844, 390), (560, 256), (833, 560)] {
    tab.resize(width, height)
    tab.focus("Undo")
    wait(200ms)
    (undo, new_suit) = (tab.bounding_box("Undo"), tab.bounding_box("New suit"))
    expect is_within(undo, width, height) and is_within(new_suit, width, height)
    expect undo.y == new_suit.y and not undo.overlaps(tab.bounding_box(canvas))
    expect not tab.overflows_horizontally(css("html"))
    tab.focus("Mute")
  }
}

const repairs = css(".repairs button")

test "on a phone, Undo is still where it was after a tap on Mend" {
  set_time_limit(2m)
  (width, height) = each((390, 844), (844, 390), (667, 375))
  tab = open_on_touch_screen(width, height)
  tab.tap("Resew back")
  tab.tap("Hail a cab")
  wait(7s)
  tab.focus("New suit")
  before = tab.bounding_boxes(repairs)
  tab.tap("Mend 15 with elastic")
  wait(1s)
  expect tab.bounding_boxes(repairs) == before

  tab.tap("Undo")
  expect seam_reports(tab)[..2] == ["12 of 12 holding, elastic", "10 of 10 holding, tight"]
  expect book(tab) == cab_book
}

// The widths are close together where the workbench is narrow, since a few pixels decide what
// wraps.
const windows = [320, 335, 350, 365, 380, 385, 390, 400, 415, 559, 832].map(width => (width, 700))
  + [(320, 256), (560, 256), (667, 375), (844, 390), (833, 560), (1280, 800)]

// Where the workbench's buttons are on the page in each window, however far it has been scrolled.
fn workbench_layouts(tab: BrowserTab) -> List<List<BoundingBox>> {
  windows.map(((width, height)) => {
    tab.resize(width, height)
    top = tab.bounding_box(css("hgroup")).y
    expect not tab.overflows_horizontally(css("html, .repairs button, .seams li"))
    tab.bounding_boxes(css(".seams button, .repairs button"))
      .map(box => BoundingBox { ..box, y: box.y - top })
  })
}

test "in every window, the workbench's buttons keep their place and size, whatever it says" {
  set_time_limit(3m)
  tab = if each(true, false) { open_on_touch_screen(390, 844) } else { open_show() }
  at_first = workbench_layouts(tab)

  for broken in [5, 49, 0] {
    match broken {
      5 => strike(tab, Pose { bow: 0.65 }, 4s)
      49 => tear_to_rags(tab)
      else => tab.click("Mend 49 with elastic")
    }

    strike(tab, Pose {}, 2s)
    for thread in Thread.all {
      tab.click(thread.label)
      expect tab.is_visible(
        if broken == 0 { "Nothing to mend" } else { "Mend {broken} with {thread.name}" }
      )
      for i, layout in workbench_layouts(tab) {
        expect (windows[i], layout) == (windows[i], at_first[i])
      }
    }
  }
}

test "in every window, Mend, Undo and New suit stay put as one of them closes a replay" {
  set_time_limit(3m)
  tab = if each(true, false) { open_on_touch_screen(390, 844) } else { open_show() }
  strike(tab, Pose { reach: 1.0 }, 2s)
  strike(tab, Pose {}, 2s)
  for (width, height) in windows {
    tab.resize(width, height)
    tab.click("Resew back")
    tab.click("Replay")
    tab.focus("Undo")
    wait(200ms)
    before = tab.bounding_boxes(repairs)
    tab.press("enter")
    wait(200ms)
    expect not is_replaying(tab)
    expect (width, height, tab.bounding_boxes(repairs)) == (width, height, before)
  }
}

test "a replay that's opened from the book has its stage, caption and controls in view together" {
  set_time_limit(3m)
  tab = open_show()
  play_routine(tab, "Hail a cab")
  for (width, height) in [(390, 800), (320, 480), (844, 390), (560, 256), (833, 560), (1280, 800)] {
    tab.resize(width, height)
    button = replay_button(tab, "Sleeve")
    tab.click(button)
    wait(200ms)
    controls = tab.bounding_box(css(".replay"))
    tab.press("tab")
    tab.press("enter")
    wait(200ms)
    expect tab.is_visible("Snap 1 of 10: Sleeve, stitch 2, 1704 g against a limit of 1584 g")

    // The caption doesn't move the buttons as it appears.
    expect tab.bounding_box(css(".replay")) == controls
    stage = tab.bounding_box(canvas)
    parts = tab.bounding_boxes(css(".replay p, .replay button"))
    expect is_within(stage, width, height) and parts.size == 6
    expect parts.all(part => is_within(part, width, height) and not part.overlaps(stage))
    expect not tab.overflows_horizontally(css("html"))
    tab.press("escape")
  }
}

test "the notices of three dares keep to the stage, clear of the ledger and the Replay sign" {
  set_time_limit(3m)
  tab = open_show()
  strike(tab, Pose { bow: -1.0 }, 1400ms)
  strike(tab, utmost, 0s)
  expect becomes_true(4s, () => tab.count(css(".toast")) == 3)
  tab.click("Replay")
  for (width, height) in [(1280, 800), (833, 513), (390, 800), (320, 256), (844, 390), (560, 256)] {
    tab.resize(width, height)
    tab.click("Incident book")
    (stage, notices) = (tab.bounding_box(canvas), tab.bounding_box(css(".toasts")))
    expect tab.count(css(".toast")) == 3
      and notices.height > 90.0
      and is_within(notices, width, height)
    expect notices.x + notices.width <= stage.x + stage.width
    expect notices.y + notices.height <= stage.y + stage.height
    for other in [css("[aria-label=Ledger] .sheet"), css(".replay-sign")] {
      expect not notices.overlaps(tab.bounding_box(other))
    }
  }
}

test "the page survives someone pressing things at random" {
  set_time_limit(3m)
  open_show().run_random_steps(40)
}
