import test_tabs { css, wait }
import ../visitor { heading, open_page }

with test_tabs

test "a click on Prune lowest that comes just after the fortieth autumn doesn't wipe the game" {
  tab = open_page()
  tab.click("Prune lowest")
  tab.type("Year", "40")
  tab.click("Go on")
  tab.hover("Prune lowest")
  wait(2s)
  tab.pointer_down()
  tab.pointer_up()
  expect heading(tab).ends_with("in 40 years") and tab.count(css(".timeline .cut")) == 1
}
