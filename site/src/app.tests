import test_tabs { wait }
import ./helpers { color_at, open_show }
import ./shape/vector { xy }

with test_tabs

const hat_black = "#2b2230"
const hat_when_standing = xy(0.0, -610.0)

test "the slider bends him, and At ease stands him up again" {
  tab = open_show()
  expect color_at(tab, hat_when_standing) == hat_black
  tab.type("Bow", "100")
  wait(1s)
  expect color_at(tab, hat_when_standing) == ""
  tab.click("At ease")
  wait(1s)
  expect tab.value("Bow") == "0" and color_at(tab, hat_when_standing) == hat_black
}
