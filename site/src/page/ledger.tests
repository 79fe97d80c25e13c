import test_tabs { css, wait }
import ../visitor { figures, heading, news, open_page, set_cut, slide_to, tend_and_harvest }

with test_tabs

test "a tree that's left alone is harvested at forty, and the ledger adds up" {
  tab = open_page()
  tab.click("Hurry")
  wait(40s)
  expect heading(tab) == "£948 in 40 years"
  expect tab.texts(css(".grades li")) == [
    "0 Clear no knots £0",
    "15 Sound tight knots only £712",
    "11 Rustic one loose knot £169",
    "10 Crate several loose knots £67",
  ]
  expect tab.has_text(css(".advice"), "just what it makes unpruned")
}

test "the ledger credits good timing, and the slider stands the tree up again" {
  tab = open_page()
  tend_and_harvest(tab)
  tab.press("x")
  expect heading(tab) == "£1,755 in 40 years"
  expect tab.texts(css(".advice"))
    == ["Unpruned, it would have made £948. Your timing earned £807."]
  slide_to(tab, 30)
  expect heading(tab) == "Year 30 of 40" and tab.count(css(".timeline .cut")) == 17
}

test "the ledger says when a trunk is too thin" {
  tab = open_page()
  tab.press("h")
  wait(12s)
  expect heading(tab) == "£0 in 6 years" and tab.has_text(css(".advice"), "too thin")
}

test "one more cut than the forester's beats him, and matching him doesn't" {
  set_time_limit(4m)
  tab = open_page()
  slide_to(tab, 40)
  for label in ["Harvest", "Plan", "Take the forester's plan"] { tab.click(label) }
  set_cut(tab, 14, "16")
  expect heading(tab) == "£2,146 in 40 years" and news(tab) == "The last change gained £25."
  expect tab.texts(css(".rival")) == ["You beat the old forester's £2,121!"]
  tab.press("u")
  expect heading(tab) == "£2,121 in 40 years"
  expect tab.texts(css(".rival")) == ["The old forester gets £2,121 for it."]
}

test "the ledger adds up for the largest seed" {
  set_time_limit(4m)
  tab = open_page(saved: `{"seed":4294967295,"plan":{"cuts":[]},"year":40,"is_felled":false}`)
  expect figures(tab)[2] == "£898"
  tab.click("Plan")
  for limb in 1..=17 { set_cut(tab, limb, "{limb + 7}") }
  for label in ["Close", "Harvest"] { tab.click(label) }
  expect heading(tab) == "£1,548 in 40 years"
  expect tab.texts(css(".grades li")) == [
    "10 Clear no knots £780",
    "14 Sound tight knots only £678",
    "4 Rustic one loose knot £56",
    "4 Crate several loose knots £34",
  ]
  expect tab.texts(css(".rival")) == ["The old forester gets £1,798 for it."]
}
