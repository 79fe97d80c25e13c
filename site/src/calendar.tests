import test_tabs { wait }
import ./visitor { heading, open_page }

with test_tabs

test "a year takes six seconds, or one in a hurry, and waits for a pause or the help" {
  tab = open_page()
  expect heading(tab) == "Year 6 of 40"
  wait(12s)
  expect heading(tab) == "Year 8 of 40"
  tab.click("Pause")
  wait(12s)
  tab.click("Go on")
  tab.press("?")
  wait(12s)
  tab.click("Close")
  expect heading(tab) == "Year 8 of 40"
  tab.click("Hurry")
  wait(4500ms)
  expect heading(tab) == "Year 12 of 40"
}
