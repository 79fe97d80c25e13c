import test_tabs { BrowserTab, css, wait }
import ../visitor {
  click_at, cut_of, heading, look_closely, middle_of, open_page, pounds, slide_to, usual_harvest,
  worth_in_plan,
}

with test_tabs

const first_field = "Year to cut limb 1"

// Presses a key for each digit. A test's `type` would pick the option, as a mouse does.
fn type_digits(tab: BrowserTab, digits: Str) {
  for digit in digits.chars { tab.press("{digit}") }
}

// Opens the plan of a tree that was harvested with no cuts, at limb 1's year.
fn open_at_first_field() -> BrowserTab {
  tab = open_page()
  slide_to(tab, 40)
  for key in ["h", "l"] { tab.press(key) }
  tab.focus(first_field)
  tab
}

fn undo_to(tab: BrowserTab, cuts: [Str]) {
  for cut in cuts {
    tab.press("u")
    expect cut_of(tab, 1) == cut
  }

  expect tab.is_disabled(css(".plan button", text: "Undo"))
}

test "a year that's typed beside a chosen knot is one change, and one step for Undo" {
  set_time_limit(4m)
  tab = usual_harvest()
  look_closely(tab, 26)
  tab.click(css(".knots li:first-child button"))
  tab.press("tab")
  type_digits(tab, "18")
  expect heading(tab) == "£1,575 in 40 years" and visitor.news(tab) == "The last change lost £180."
  tab.press("u")
  expect heading(tab) == "£1,755 in 40 years" and cut_of(tab, 2) == "9"
}

test "in the plan, each typed year is set, and digits that make no year change nothing" {
  set_time_limit(4m)
  tab = open_at_first_field()
  type_digits(tab, "12")
  expect heading(tab) == "£1,073 in 40 years"
    and visitor.news(tab) == "The last change gained £125."
  type_digits(tab, "22")
  expect heading(tab) == "£948 in 40 years" and visitor.news(tab) == "The last change lost £125."
  expect cut_of(tab, 1) == "22"
  type_digits(tab, "33")
  expect tab.texts(css(".too-late")) == ["Too late: by year 33 its stub is too short to saw."]
  type_digits(tab, "41")
  type_digits(tab, "5")
  tab.press("tab")
  expect cut_of(tab, 1) == "33" and cut_of(tab, 2) == ""
  undo_to(tab, ["22", "12", ""])
}

// Measuring takes the test to a real browser, where a click opens the field's list.
fn open_list(tab: BrowserTab) {
  click_at(tab, middle_of(tab.bounding_box(first_field)))
  expect tab.count(css("select:open")) == 1
}

test "any number from 0 to 59 sets just that year in one step, or else changes nothing" {
  set_time_limit(8m)
  is_list_open = each(false, true)
  tab = open_at_first_field()
  visitor.set_cut(tab, 1, "19")
  for number in 0..60 {
    tab.focus(first_field)
    if is_list_open { open_list(tab) }
    type_digits(tab, "{number}")
    if is_list_open { tab.press("enter") }
    if 6 <= number <= 40 and number != 19 {
      expect cut_of(tab, 1) == "{number}"
        and visitor.news(tab) == news(pounds(worth_in_plan(tab)) - 998, 40)
      tab.press("u")
    }

    tab.press("tab")
    expect cut_of(tab, 1) == "19"
  }

  undo_to(tab, [""])
}

test "a first digit shows while it waits, however long, unless it's a stray one or is taken back" {
  set_time_limit(4m)
  tab = open_at_first_field()
  tab.press("1")
  wait(10s)
  expect tab.count(css("option:checked"), showing: "1…") == 1 and cut_of(tab, 1) == ""
  for key in ["shift", "8"] { tab.press(key) }
  expect tab.count(css("option:checked"), showing: "…") == 0 and cut_of(tab, 1) == "18"

  tab.press("5")
  wait(1500ms)
  type_digits(tab, "17")
  for key in ["2", "backspace", "9"] { tab.press(key) }

  // A key that's held down types one digit.
  tab.key_down("2")
  tab.key_repeat("2")
  tab.key_up("2")
  tab.press("4")
  undo_to(tab, ["9", "17", "18", ""])
}

test "the arrows and their like step through the years, and stop at the ends" {
  set_time_limit(4m)
  tab = open_at_first_field()
  steps = [
    ("up", ""), ("down", "6"), ("right", "7"), ("pagedown", "10"), ("left", "9"), ("end", "40"),
    ("down", "40"), ("pageup", "37"), ("home", ""),
  ]

  for (key, cut) in steps {
    tab.press(key)
    expect cut_of(tab, 1) == cut
  }

  undo_to(tab, ["37", "40", "9", "10", "7", "6", ""])
}

test "in the open list, the mouse or the arrows choose a year, and Escape keeps one that was typed" {
  set_time_limit(4m)
  tab = open_at_first_field()
  open_list(tab)
  tab.click(css("select:open option[value='8']"))
  wait(1s)
  open_list(tab)
  for key in ["down", "down", "enter"] { tab.press(key) }
  open_list(tab)
  type_digits(tab, "22")
  expect visitor.news(tab).starts_with("The last change lost")
  tab.press("escape")
  expect cut_of(tab, 1) == "22" and tab.count(css("select:open")) == 0
  undo_to(tab, ["10", "8", ""])
}

test "a first digit from 6 to 9 is a whole year, and a leading 0 or an arrow spoils none" {
  set_time_limit(4m)
  tab = open_at_first_field()
  type_digits(tab, "07")
  expect cut_of(tab, 1) == "7" and worth_in_plan(tab) == "£1,148"
  expect visitor.news(tab) == "The last change gained £200."
  type_digits(tab, "65")
  expect cut_of(tab, 1) == "6" and visitor.news(tab) == "No gain or loss in year 40."
  wait(2s)
  for key in ["1", "down"] { tab.press(key) }
  expect cut_of(tab, 1) == "7"
  tab.press("9")
  expect cut_of(tab, 1) == "9"
  undo_to(tab, ["7", "6", "7", ""])
}
