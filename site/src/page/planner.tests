import test_tabs { BrowserTab, css, wait }
import ../visitor {
  caption, cut_of, figures, heading, news, open_page, phone, set_cut, slide_to, tag_prices,
  tend_and_harvest, worth_in_plan,
}

with test_tabs

fn listed(tab: BrowserTab) -> List<Text> { tab.texts(css(".plan td b")) }

fn outlook(tab: BrowserTab, limb: Int) -> Text {
  row = listed(tab).find("Limb {limb}") else panic("limb {limb} isn't listed")
  tab.texts(css(".plan .outlook"))[row]
}

fn open_plan_in(tab: BrowserTab, year: Int) {
  if tab.count(css(".plan")) > 0 { tab.click("Close") }
  slide_to(tab, year)
  tab.click("Plan")
}

test "the years stand still while the plan is open, and then go on" {
  tab = open_page()
  tab.click("Plan")
  wait(20s)
  expect heading(tab) == "Year 6 of 40"
  tab.press("escape")
  wait(6s)
  expect heading(tab) == "Year 7 of 40"
}

test "the plan lists each limb that has sprouted or has a cut" {
  tab = open_page()
  open_plan_in(tab, 40)
  expect listed(tab).size == 29 and cut_of(tab, 29) == ""
  expect [1, 18, 29].map(limb => outlook(tab, limb))
    == ["Snapped in year 20.", "Died in year 36.", "Living."]
  set_cut(tab, 20, "30")
  set_cut(tab, 13, "7")
  open_plan_in(tab, 6)
  expect listed(tab) == [1, 2, 3, 4, 5, 6, 7, 13, 20].map(limb => "Limb {limb}")
  expect outlook(tab, 13) == "Waits to sprout, in year 11."
    and outlook(tab, 20) == "Awaits its cut."
  set_cut(tab, 13, "No cut")
  expect listed(tab)[7..] == ["Limb 20"] and news(tab) == "No gain or loss in year 6."
}

test "pruning early moves one entry of the plan, and keeps the other sixteen" {
  tab = open_page()
  tend_and_harvest(tab)
  slide_to(tab, 10)
  tab.click("Prune lowest")
  expect news(tab) == "No gain or loss in year 10."
  tab.click("Plan")
  expect tab.texts(css(".plan h2")) == ["The plan 17 cuts"]
  for limb in 1..=17 {
    expect cut_of(tab, limb) == "{if limb == 4 { 10 } else { limb + 7 }}"
  }

  expect outlook(tab, 4) == "Sawn in year 10. It costs wood from next year."
}

test "a cut that comes before its limb is made as the limb sprouts, and Undo moves it back" {
  set_time_limit(4m)
  tab = open_page()
  open_plan_in(tab, 40)
  set_cut(tab, 13, "11")
  expect outlook(tab, 13) == "Sawn in year 11." and worth_in_plan(tab) == "£954"
  for limb in 1..=7 { set_cut(tab, limb, "6") }
  expect outlook(tab, 13) == "Sawn as it sprouted, in year 13."
  expect cut_of(tab, 13) == "11" and worth_in_plan(tab) == "£1,514"
  for _ in 0..7 { tab.click(css(".plan button", text: "Undo")) }
  expect outlook(tab, 13) == "Sawn in year 11." and worth_in_plan(tab) == "£954"
  expect heading(tab) == "Year 40 of 40" and cut_of(tab, 1) == ""
}

test "a cut in the year that its limb snaps is made, and so is a later one" {
  tab = open_page()
  open_plan_in(tab, 40)
  set_cut(tab, 1, "19")
  expect worth_in_plan(tab) == "£998" and news(tab) == "The last change gained £50."
  for year in ["20", "21"] {
    set_cut(tab, 1, year)
    expect worth_in_plan(tab) == "£998" and outlook(tab, 1) == "Sawn in year {year}."
  }

  set_cut(tab, 1, "22")
  expect worth_in_plan(tab) == "£948" and news(tab) == "The last change lost £50."
  expect outlook(tab, 1) == "Sawn in year 22." and tab.count(css(".too-late")) == 0
  for year in [19, 21] {
    open_plan_in(tab, year)
    expect outlook(tab, 1) == "Awaits its cut." and tab.count(css(".too-late")) == 0
  }

  open_plan_in(tab, 22)
  expect outlook(tab, 1) == "Sawn in year 22. It was dead, so it costs no wood."
}

test "a cut that finds its stub too short is too late, and is shown so beforehand" {
  tab = open_page()
  open_plan_in(tab, 40)
  year = each("26", "35")
  set_cut(tab, 1, year)
  expect worth_in_plan(tab) == "£948" and cut_of(tab, 1) == year
  too_late = "Too late: by year {year} its stub is too short to saw."
  expect tab.texts(css(".too-late")) == [too_late]
  open_plan_in(tab, 12)
  expect tab.texts(css(".too-late")) == [too_late] and news(tab) == ""
}

test "a change at the sawmill hangs the new boards at once, even during the felling" {
  tab = open_page()
  tend_and_harvest(tab)
  wait(3s)
  tab.click("Plan")
  set_cut(tab, 17, "No cut")
  expect heading(tab) == "£1,826 in 40 years" and news(tab) == "The last change gained £71."
  expect tag_prices(tab).sum() == 1826
}

test "the forester's years are beside mine, and his whole plan can be taken in one step" {
  set_time_limit(4m)
  tab = open_page()
  tend_and_harvest(tab, at: 22)
  expect heading(tab) == "£390 in 22 years"
  tab.click("Plan")
  his = [6, 8, 8, 9, 10, 11, 11, 13, 13, 14, 15, 16, 17].map(year => "{year}")
  uncut = listed(tab).size - 13
  expect tab.texts(css(".plan td:last-child")) == his + List.filled(uncut, Text("No cut"))

  for _ in 0..2 { tab.click("Take the forester's plan") }
  expect List.filled_by(13 + uncut, k => cut_of(tab, k + 1)) == his + List.filled(uncut, Text(""))
  expect heading(tab) == "£336 in 22 years" and news(tab) == "The last change lost £54."
  expect tab.texts(css(".rival")) == ["The old forester gets £336 for it."]

  tab.click("Close")
  slide_to(tab, 40)
  expect figures(tab)[2] == "£2,121"
  tab.click("Undo")
  expect figures(tab)[2] == "£1,755" and tab.count(css(".timeline .cut")) == 17
}

test "taken in the sapling's year, the forester's plan has his cuts of later years too" {
  tab = open_page()
  for label in ["Plan", "Take the forester's plan"] { tab.click(label) }
  expect listed(tab).size == 13 and cut_of(tab, 13) == "17"
}

test "the keys alone can set a cut and take it back, and the meadow's keys wait for the plan" {
  set_time_limit(4m)
  tab = open_page()
  for key in ["l", "tab", "tab"] { tab.press(key) }
  expect tab.is_focused(css(".plan .entries"))
  for _ in 0..2 { tab.press("tab") }
  expect tab.is_focused("Year to cut limb 2")
  tab.press("down")
  expect caption(tab).starts_with("Limb 2. Sawn in year 6.")
  tab.press("u")
  expect cut_of(tab, 2) == "" and figures(tab)[0] == "425"

  // The button loses the focus as it's disabled.
  tab.press("down")
  tab.press_in(css(".plan button", text: "Undo"), "enter")
  wait(1s)
  for key in ["x", "h", "escape"] { tab.press(key) }
  expect tab.count(css(".plan")) == 0 and figures(tab)[0] == "425"
}

test "on a phone, the bar has two rows, and the plan leaves the tree's worth in sight" {
  set_time_limit(8m)
  tab = open_page(on: phone)
  slide_to(tab, 40)
  wait(500ms)
  expect tab.bounding_box(css(".controls")).y > 680.0
  expect not tab.overflows_horizontally(css(".actions"))
  tab.tap("Plan")
  wait(1s)
  expect not tab.bounding_box(css(".plan")).overlaps(tab.bounding_box(css(".notes")))
  expect not tab.overflows_horizontally(css(".plan .entries"))
  set_cut(tab, 29, "30")
  expect 0.0 < tab.bounding_box(css(".plan .worth")).y < tab.bounding_box("Year to cut limb 29").y
  tab.tap("Close")
  expect tab.count(css(".timeline .cut")) == 1
}
