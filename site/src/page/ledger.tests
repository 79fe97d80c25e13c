import test_tabs { css, wait }
import ../visitor { heading, open_page, slide_to, tend_and_harvest }

with test_tabs

test "a tree that's left alone is harvested at forty, and the ledger adds up" {
  tab = open_page()
  tab.click("Hurry")
  wait(40s)
  expect heading(tab) == "£948 in 40 years"
  expect tab.texts(css(".grades li")) == [
    "0 Clear no knots £0",
    "15 Sound tight knots only £712",
    "11 Rustic one loose knot £169",
    "10 Crate several loose knots £67",
  ]
  expect tab.has_text(css(".advice"), "just what it makes unpruned")
}

test "the ledger credits good timing, and the slider stands the tree up again" {
  tab = open_page()
  tend_and_harvest(tab)
  tab.press("x")
  expect heading(tab) == "£1,755 in 40 years"
  expect tab.texts(css(".advice"))
    == ["Unpruned, it would have made £948. Your timing earned £807."]
  slide_to(tab, 30)
  expect heading(tab) == "Year 30 of 40" and tab.count(css(".timeline .cut")) == 17
}

test "the ledger says when a trunk is too thin" {
  tab = open_page()
  tab.press("h")
  wait(12s)
  expect heading(tab) == "£0 in 6 years" and tab.has_text(css(".advice"), "too thin")
}
