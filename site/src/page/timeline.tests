import test_tabs { css, wait }
import ../visitor { heading, open_page, slide_to }

with test_tabs

test "sliding back undoes a cut, which is made again whenever its year comes" {
  tab = open_page()
  slide_to(tab, 9)
  tab.click("Prune lowest")
  slide_to(tab, 7)
  expect tab.count(css(".timeline .grown")) == 2
  slide_to(tab, 10)
  expect heading(tab) == "Year 10 of 40" and not tab.has_text(css(".advice"), "dead limb")
  expect tab.attribute(css(".timeline .cut"), "x") == "31"

  slide_to(tab, 8)
  tab.click("Go on")
  wait(12s)
  expect heading(tab) == "Year 10 of 40" and not tab.has_text(css(".advice"), "dead limb")
  expect tab.attribute(css(".timeline .cut"), "x") == "31"
}

test "a press on a year's bar at the sawmill goes to that year, even if the hand shakes" {
  tab = open_page()
  slide_to(tab, 40)
  tab.click("Harvest")
  bar = tab.bounding_box(css(".timeline .unpruned rect[x='61']"))
  (x, y) = (bar.x + bar.width / 2.0, bar.y)
  tab.point_at(css("main"), x, y)
  tab.pointer_down()
  tab.point_at(css("main"), x + 1.0, y)
  tab.pointer_up()
  expect heading(tab) == "Year 12 of 40"
}
