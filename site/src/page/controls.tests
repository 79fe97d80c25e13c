import test_tabs { css, wait }
import ../visitor {
  caption, click_twice, cut_of, figures, heading, middle_of, open_page, slide_to, tend_and_harvest,
}

with test_tabs

test "a click on Prune lowest that comes just after the fortieth autumn doesn't wipe the game" {
  tab = open_page()
  tab.click("Prune lowest")
  slide_to(tab, 40)
  tab.click("Go on")
  tab.hover("Prune lowest")
  wait(2s)
  tab.pointer_down()
  tab.pointer_up()
  expect heading(tab).ends_with("in 40 years") and tab.count(css(".timeline .cut")) == 1
}

test "Prune lowest takes the snapped stubs and then a dead limb, and a reload keeps the cuts" {
  tab = open_page()
  slide_to(tab, 22)
  for limb in 1..=4 {
    tab.click("Prune lowest")
    expect caption(tab) == "Limb {limb}. Sawn in year 22. It was dead, so it costs no wood."
  }

  tab.reload()
  slide_to(tab, 40)
  expect figures(tab)[0] == "3,367" and figures(tab)[2] == "£952"
  tab.click("Plan")
  expect tab.texts(css(".plan h2")) == ["The plan 4 cuts"]
  for limb in 1..=4 { expect cut_of(tab, limb) == "22" }
}

test "Prune lowest passes over the stubs that are too short to saw, or have healed" {
  (year, limb) = each((25, 1), (26, 2), (40, 14))
  tab = open_page()
  slide_to(tab, year)
  tab.click("Prune lowest")
  expect caption(tab).starts_with("Limb {limb}. Sawn in year {year}.")
}

test "a double click does no more than one click, whichever button takes the first one's place" {
  set_time_limit(4m)
  tab = open_page()
  tab.resize(each(1280, 700, 390), 800)
  tab.click("Prune lowest")
  click_twice(tab, middle_of(tab.bounding_box("Harvest")), gap: 250ms)
  wait(250ms)
  expect heading(tab) == "£0 in 6 years" and tab.count(css(".timeline .cut")) == 1

  for label in ["Try again", "New tree"] {
    wait(3s)
    click_twice(tab, middle_of(tab.bounding_box(label)), gap: 250ms)
    wait(250ms)
    expect heading(tab) == "Year 6 of 40" and tab.count(css(".timeline .cut")) == 0
    expect tab.is_visible("Pause") and tab.attribute("Hurry", "aria-pressed") == "false"
    tab.press("h")
  }
}

test "for two seconds after a harvest, no button on the bar loses a cut" {
  tab = open_page()
  tab.click("Prune lowest")
  tab.press("h")
  wait(each(0s, 1s, 2s))
  for label in ["Try again", "New tree"] {
    if not tab.is_disabled(label) { tab.click(label) }
    expect tab.count(css(".timeline .cut")) == 1
  }
}

test "the slider and the buttons beside it stay where they are when the tree is felled" {
  set_time_limit(4m)
  tab = open_page()
  tab.resize(each(1280, 800, 799, 390, 320), 700)
  before = [tab.bounding_box("Year"), tab.bounding_box("How to play")]
  tab.press("h")
  expect [tab.bounding_box("Year"), tab.bounding_box("How to play")] == before
}

test "the key for Hurry, pressed at the sawmill, doesn't rush the next tree" {
  tab = open_page()
  tab.press("h")
  tab.press("f")
  wait(3s)
  tab.click("Try again")
  wait(6s)
  expect heading(tab) == "Year 7 of 40"
}

test "the meadow's keys change nothing at the sawmill, and the help doesn't list them there" {
  (key, label) = each(
    ("p", "Pause or go on"),
    ("f", "Hurry the years"),
    ("x", "Prune the lowest limb"),
    ("h", "Harvest"),
  )

  tab = open_page()
  tab.press("?")
  expect tab.has_text(css("dialog dl"), label)
  tab.click("Close")
  tab.press("h")
  before = (tab.screen(), tab.attribute("Hurry", "aria-pressed"))
  tab.press(key)
  expect (tab.screen(), tab.attribute("Hurry", "aria-pressed")) == before
  tab.press("?")
  expect not tab.has_text(css("dialog dl"), label)
}

test "the help opens at its top in a short window" {
  tab = open_page()
  tab.resize(1280, 620)
  tab.press("?")
  wait(500ms)
  expect tab.bounding_box(css("dialog h2")).y > tab.bounding_box(css("dialog")).y
}

test "after a harvest there's a price to beat, and the same sapling or a new one to plant" {
  tab = open_page()
  tend_and_harvest(tab)
  expect tab.texts(css(".rival")) == ["The old forester gets £2,121 for it."]
  wait(3s)
  tab.click("Try again")
  expect figures(tab) == ["425", "10 cm", "£0", "£0"] and tab.count(css(".timeline .cut")) == 0
  wait(6s)
  expect heading(tab) == "Year 7 of 40"

  tab.click("Harvest")
  expect tab.is_disabled("New tree")
  wait(3s)
  tab.click("New tree")
  expect heading(tab) == "Year 6 of 40" and figures(tab)[0] != "425"
}
