import random
import test_tabs { BoundingBox, BrowserTab, css, wait }
import ./visitor {
  Device, Place, board_above, click_at, click_twice, cut_of, figures, heading, is_hurry_on,
  middle_of, open_page, phone, slide_to, tag_box, usual_harvest,
}

with test_tabs

test "a double click saws off one limb, and a later click there saws off its neighbor" {
  set_time_limit(8m)
  tab = open_page(on: Device { width: 1280, height: 720 })
  slide_to(tab, 21)
  wait(3s)
  click_twice(tab, (740.0, 160.0))
  expect figures(tab)[0] == "1,846"
  wait(2s)
  click_at(tab, (740.0, 160.0))
  expect figures(tab)[0] == "1,656"

  for _ in 0..2 { tab.click("Undo") }
  click_twice(tab, (730.0, 365.0))
  tab.press("l")
  expect tab.texts(css(".plan h2")) == ["The plan 1 cut"] and cut_of(tab, 8) == "21"
  tab.press("u")
  expect tab.texts(css(".plan h2")) == ["The plan 0 cuts"]
}

test "a double tap on the plan's Close button closes the plan, and no more" {
  set_time_limit(8m)
  tab = open_page(on: phone)
  slide_to(tab, 30)
  wait(3s)
  tab.tap("Plan")
  wait(1s)
  click_twice(tab, (366.0, 349.0), by_touch: true)
  expect tab.count(css(".plan")) == 0 and tab.is_disabled("Undo") and figures(tab)[0] == "3,032"
}

// All that a click could change.
fn state_of(tab: BrowserTab) -> (Text?, Int, Int, Bool, Bool) {
  (dialogs, cards) = (tab.count(css("dialog")), tab.count(css(".board-card")))
  is_paused = tab.count(css("[aria-label='Go on']")) == 1
  (tab.stored(:local, "game"), dialogs, cards, is_paused, is_hurry_on(tab))
}

// Clicks here, and if that changes anything, expects that quick clicks close by change nothing.
fn only_first_click_counts(
  tab: BrowserTab,
  place: Place,
  by_touch: Bool,
  edit rng: random.Rng,
) -> Bool {
  wait(750ms)
  before = state_of(tab)
  click_at(tab, place, by_touch: by_touch)
  after = state_of(tab)
  if after == before { return false }
  shake = if by_touch { 20.0 } else { 8.0 }
  gaps: List<List<Duration>> = [[50ms], [200ms], [450ms], [150ms, 150ms]]
  for gap in gaps[rng.below(gaps.size)] {
    wait(gap)
    close_by = (place.0 + (rng.float() - 0.5) * shake, place.1 + (rng.float() - 0.5) * shake)
    click_at(tab, close_by, by_touch: by_touch)
    expect state_of(tab) == after
  }

  true
}

test "wherever a click or a tap saws a limb, quick ones after it saw nothing more" {
  set_time_limit(8m)
  (width, by_touch) = each((1280, false), (390, true))
  tab = open_page(on: Device { width, height: 800, has_touch: by_touch })
  var rng = random.new(width), sawn = 0
  for year in [15, 27, 40] {
    slide_to(tab, year)
    wait(3s)
    for _ in 0..8 {
      place = (F64(width / 2 - 90 + rng.below(180)), F64(250 + rng.below(300)))
      if only_first_click_counts(tab, place, by_touch, edit rng) { sawn += 1 }
    }
  }

  expect sawn >= 9
}

test "wherever a click or a tap closes a dialog, quick ones after it leave what was behind alone" {
  set_time_limit(8m)
  (width, by_touch) = each((1280, false), (390, true))
  tab = open_page(on: Device { width, height: 800, has_touch: by_touch })
  slide_to(tab, 30)
  wait(3s)
  var rng = random.new(width), closed = 0
  behind = ["Year", "Prune lowest", "Harvest"].map(label => tab.bounding_box(label))
  for key in ["l", "?"] {
    for at in 0..6 {
      if tab.count(css("dialog")) == 0 { tab.press(key) }
      wait(500ms)
      dialog = tab.bounding_box(css("dialog"))
      if at == 0 { tab.focus("Close") }
      box = match at {
        0 => tab.bounding_box("Close")
        1..=3 => behind[at - 1]
        else => BoundingBox {
          x: F64(width / 2 - 60 + rng.below(120)),
          y: 270.0,
          width: 1.0,
          height: 1.0,
        }
      }

      if at > 0 and box.overlaps(dialog) { continue }
      expect only_first_click_counts(tab, middle_of(box), by_touch, edit rng)
      closed += 1
    }

    if tab.count(css("dialog")) > 0 { tab.press("escape") }
  }

  expect closed >= 4 and tab.is_disabled("Undo") and heading(tab) == "Year 30 of 40"
}

// A paused game with a cut to undo, in a window so tall that the help leaves the whole bar clear.
fn open_with_cut(is_felled: Bool) -> BrowserTab {
  tab = open_page(saved: `{"seed":1,"plan":{"cuts":[]},"year":9,"is_felled":false}`)
  tab.resize(1280, 1400)
  tab.press("x")
  if is_felled { tab.press("h") }
  wait(3s)
  tab
}

// This finds the buttons on the page, so it covers any that's added later.
test "every button on the bar drops a second half, and takes a later click" {
  set_time_limit(8m)
  is_felled = each(false, true)
  sample = open_with_cut(is_felled)
  buttons = sample.bounding_boxes(css(".controls button:enabled"))
  sample.close()
  expect buttons.size >= 5
  for button in buttons {
    (tab, (x, y)) = (open_with_cut(is_felled), middle_of(button))
    before = state_of(tab)
    tab.press("?")
    wait(750ms)

    // These are too far apart for Stet to drop the second itself.
    click_at(tab, (x - 7.0, y))
    wait(200ms)
    click_at(tab, (x + 7.0, y))
    expect state_of(tab) == before
    wait(1s)
    click_at(tab, (x, y))
    expect state_of(tab) != before
    tab.close()
  }
}

test "a second half on the picture saws nothing, though another finger takes the slider meanwhile" {
  set_time_limit(8m)
  tab = open_page(on: Device { width: 1280, height: 720, has_touch: true })
  slide_to(tab, 21)
  wait(3s)
  click_at(tab, (740.0, 160.0), by_touch: true)
  wait(200ms)
  tab.finger_down(css("canvas"), 740.0, 160.0)
  slider = tab.bounding_box("Year")
  tab.finger_down("Year", slider.width * 15.5 / 35.0, slider.height / 2.0, finger: 2)
  tab.finger_up()
  tab.finger_up(finger: 2)
  expect heading(tab) == "Year 21 of 40" and figures(tab)[0] == "1,846"
}

test "a double click on a board shows it close up, and doesn't back out again" {
  set_time_limit(4m)
  tab = usual_harvest()
  var rng = random.new(1)
  expect only_first_click_counts(tab, board_above(tag_box(tab, 1)), false, edit rng)
}

test "quick clicks count on a limb elsewhere, after a miss, and on Prune lowest and Undo" {
  set_time_limit(8m)
  by_touch = each(false, true)
  tab = open_page(on: Device { width: 1280, height: 720, has_touch: by_touch })
  slide_to(tab, 21)
  wait(3s)
  for place in [(798.0, 428.0), (786.0, 428.0), (560.0, 410.0), (730.0, 365.0)] {
    click_at(tab, place, by_touch: by_touch)
    wait(100ms)
  }

  for label in ["Prune lowest", "Prune lowest", "Prune lowest", "Undo", "Undo"] {
    if by_touch { tab.tap(label) } else { tab.click(label) }
    wait(100ms)
  }

  for key in ["x", "x", "u", "l"] { tab.press(key) }
  expect tab.texts(css(".plan h2")) == ["The plan 5 cuts"]
}

test "a second half is one within 16 pixels of the first, or 32 for a finger" {
  set_time_limit(8m)
  (by_touch, y, leaves) =
    each((false, 184.0, "1,656"), (true, 184.0, "1,846"), (true, 200.0, "1,656"))
  tab = open_page(on: Device { width: 1280, height: 720, has_touch: by_touch })
  slide_to(tab, 21)
  wait(3s)
  click_at(tab, (740.0, 160.0), by_touch: by_touch)
  expect figures(tab)[0] == "1,846"
  wait(200ms)
  click_at(tab, (740.0, y), by_touch: by_touch)
  expect figures(tab)[0] == leaves
  tab.press("l")
  expect cut_of(tab, 17) == "21" and (cut_of(tab, 15) == "21") == (leaves == "1,656")
}
