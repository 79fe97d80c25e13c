import test_tabs { css, wait }
import ./visitor {
  caption, figures, heading, is_hurry_on, news, open_page, slide_to, tag_prices, tend_and_harvest,
  worth_in_plan,
}

with test_tabs

test "pruning early moves that limb's cut, and the others are made as the years run" {
  tab = open_page()
  tend_and_harvest(tab)
  slide_to(tab, 10)
  expect figures(tab)[0] == "738"
  tab.click("Prune lowest")
  expect caption(tab) == "Limb 4. Sawn in year 10. It costs wood from next year."
  expect tab.count(css(".timeline .cut")) == 16 and tab.count(css(".timeline .cut[x='51']")) == 0
  tab.click("Go on")
  wait(12s)
  expect caption(tab) == "Limb 5. Sawn in year 12. It costs wood from next year."
  tab.click("Hurry")
  wait(32s)
  expect heading(tab) == "£1,790 in 40 years"
}

test "undoing Try again or New tree brings back the harvest that was left, with its boards" {
  tab = open_page()
  tend_and_harvest(tab, at: 22)
  wait(3s)
  tab.click(each("Try again", "New tree"))
  wait(7s)
  expect heading(tab) == "Year 7 of 40" and tab.count(css(".timeline .cut")) == 0
  tab.click("Undo")
  expect heading(tab) == "£390 in 22 years" and tab.count(css(".timeline .cut")) == 17
  wait(2s)
  expect tag_prices(tab).sum() == 390
  slide_to(tab, 40)
  expect figures(tab)[2] == "£1,755"
}

test "a slide leaves Hurry on, and a harvest or going back to one turns it off" {
  tab = open_page()
  tab.click("Hurry")
  slide_to(tab, 20)
  wait(6s)
  expect heading(tab) == "Year 20 of 40" and tab.is_visible("Go on") and is_hurry_on(tab)
  tab.click("Go on")
  wait(3s)
  tab.click("Harvest")
  expect heading(tab) == "£357 in 23 years" and not is_hurry_on(tab)

  wait(3s)
  tab.click("Try again")
  expect heading(tab) == "Year 6 of 40" and tab.is_visible("Pause")
  tab.click("Hurry")
  expect is_hurry_on(tab)
  tab.click("Undo")
  expect heading(tab) == "£357 in 23 years" and not is_hurry_on(tab) and news(tab) == ""
}

test "a gain or loss stays until the year or the place changes, and Undo leaves the years running" {
  set_time_limit(4m)
  tab = open_page()
  slide_to(tab, 30)
  tab.click("Plan")
  visitor.set_cut(tab, 12, "14")
  expect worth_in_plan(tab) == "£588" and news(tab) == "The last change lost £30."
  for label in ["Close", "Go on"] { tab.click(label) }
  while heading(tab) == "Year 30 of 40" {
    expect news(tab) == "The last change lost £30."
    wait(250ms)
  }

  expect heading(tab) == "Year 31 of 40" and news(tab) == ""
  tab.click("Undo")
  expect figures(tab)[2] == "£658" and news(tab) == "The last change gained £41."
  expect tab.is_visible("Pause") and caption(tab).starts_with("Limb 12.")
  tab.click("Harvest")
  expect news(tab) == ""
  wait(3s)
  tab.click("Try again")
  expect caption(tab).starts_with("Limb 1.")
}
