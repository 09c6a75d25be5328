import test_tabs
import ./helpers { open_show }

test "sound stays off after a reload, once it's muted" with test_tabs {
  tab = open_show()
  tab.click("Mute")
  tab.reload()
  tab.click("Unmute")
  expect tab.is_visible("Mute")
}
