import test_tabs { wait }
import ../visitor { caption, open_page, set_cut, slide_to }

with test_tabs

test "the lens's caption follows a limb through its life" {
  tab = open_page()
  expect caption(tab) == "Limb 1. Living, with 8% of the leaves. Its knot is tight."
  slide_to(tab, 22)
  expect caption(tab) == "Limb 1. Snapped off. The stub's knot is growing loose."
  slide_to(tab, 11)
  expect caption(tab) == "Limb 1. Dead in the shade. Its knot is growing loose."
  tab.click("Prune lowest")
  expect caption(tab) == "Limb 1. Sawn in year 11. It was dead, so it costs no wood."
  slide_to(tab, 12)
  expect caption(tab) == "Limb 1. Sawn in year 11. The stub's knot is growing loose."
  slide_to(tab, 15)
  expect caption(tab) == "Limb 1. Sawn in year 11. Clear wood has closed over it."
}

test "the lens follows a snapped stub until it has healed, sawn back or left alone" {
  tab = open_page()
  (loose, clear) = ("The stub's knot is growing loose.", "Clear wood has closed over it.")
  for (year, told) in [(25, loose), (26, "{loose} It's too short to saw."), (30, clear)] {
    slide_to(tab, year)
    expect caption(tab) == "Limb 1. Snapped off. {told}"
  }

  slide_to(tab, 29)
  expect caption(tab).contains(loose)
  slide_to(tab, 22)
  tab.press("x")
  for (year, told) in [(24, loose), (25, clear)] {
    slide_to(tab, year)
    expect caption(tab) == "Limb 1. Sawn in year 22. {told}"
  }
}

test "as the years run, the lens follows the saw to a snapped stub" {
  tab = open_page()
  slide_to(tab, 22)
  tab.click("Plan")
  set_cut(tab, 2, "23")
  set_cut(tab, 9, "30")
  tab.click("Close")
  tab.click("Go on")
  wait(6s)
  expect caption(tab) == "Limb 2. Sawn in year 23. It was dead, so it costs no wood."
}
