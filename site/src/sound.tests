import test_tabs { BrowserTab, becomes_true, wait }
import ./helpers { click_all, open_show, strike }
import ./rules/pose { Pose }

type Ear { heard: List<Cue> = [], is_ringing: Bool = false }

Ear is Speaker {
  fn play(edit self, cue: Cue) {
    @heard.push(cue)
    @is_ringing = true
  }

  fn hush(edit self) { @is_ringing = false }
}

with test_tabs, Speaker = Ear {}

// Sews, pops the buttons at the gong and rips a sleeve, which calls for every kind of sound.
fn make_a_din(tab: BrowserTab) {
  tab.click("New suit")
  tab.click("Resew trouser leg")
  strike(tab, Pose { bow: -1.0 }, 3s)
  strike(tab, Pose { reach: 1.0 }, 2s)
  strike(tab, Pose {}, 5s)
}

test "sound stays off after a reload, once it's muted" {
  set_time_limit(2m)
  tab = open_show()
  tab.click("Mute")
  tab.reload()
  make_a_din(tab)
  expect Speaker.heard == []
  tab.click("Unmute")
  expect tab.is_visible("Mute")
}

test "nothing is heard while it's muted, or saved up for when it's unmuted" {
  set_time_limit(2m)
  tab = open_show()
  tab.click("Mute")
  make_a_din(tab)
  tab.click("Unmute")
  wait(1s)
  expect Speaker.heard == []

  make_a_din(tab)
  expect [Cue.stitch, :pop, :gong, :clink, :snap(:tight, 10)].all(cue => Speaker.heard.has(cue))
  expect Speaker.heard.any(cue => cue is :creak(_))
}

test "muting cuts off a gong that's still ringing, each time, and from another tab too" {
  set_time_limit(2m)
  tab = open_show()
  for is_from_another_tab in [false, true] {
    Speaker.heard = []
    tab.click("New suit")
    strike(tab, Pose { bow: -1.0 }, 0s)
    expect becomes_true(3s, () => Speaker.heard.has(:gong)) and Speaker.is_ringing
    if is_from_another_tab { tab.store(:local, "sound", "false") } else { tab.click("Mute") }
    wait(200ms)
    expect not Speaker.is_ringing
    tab.click("Unmute")
  }
}

test "a replay's snaps sound as they pass, unless it's muted" {
  set_time_limit(2m)
  tab = open_show()
  strike(tab, Pose { reach: 1.0 }, 2s)
  Speaker.heard = []
  tab.click("Replay")
  tab.click("Next snap")
  wait(1s)
  expect Speaker.heard == [Cue.snap(:tight, 1)]
  tab.click("Play")
  wait(8s)
  expect Speaker.heard == List.filled_by(10, i => Cue.snap(:tight, i + 1))

  Speaker.heard = []
  click_all(tab, ["Mute", "Play", "Next snap", "Play"])
  wait(8s)
  click_all(tab, ["Unmute", "Close"])
  wait(1s)
  expect Speaker.heard == []
}
