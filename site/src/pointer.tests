import random
import test_tabs { BoundingBox, BrowserTab, css, wait }
import ./picture/branches
import ./picture/portrait
import ./picture/season
import ./rules/tree { Tree }
import ./visitor {
  Device, Place, board_above, caption, click_at, click_twice, cut_of, figures, first_picture,
  heading, middle_of, news, open_page, phone, slide_to, tag_box, usual_harvest,
}

with test_tabs

// Where a point of this tree is drawn in summer. The window is 1,280 pixels wide, and the ground is
// 680 pixels down.
fn on_screen(grown: Tree, at: Vec2) -> Place {
  height = portrait.height_of(grown, season.growth_to_come(season.midsummer))
  pixel = (height * 1.13 + 0.45) / 680
  (F64(640 + at.x / pixel), F64(680 - at.y / pixel))
}

test "a click on a limb that the breeze has moved saws off that limb, and not its neighbor" {
  tab = open_page()
  slide_to(tab, 36)
  wait(3s)
  click_at(tab, (822.0, 166.0))
  grown = Tree.wild(1, 36)
  expect figures(tab)[0] == (grown.leaves() - grown.limbs[21].leaves).with_commas()
}

test "wherever the breeze has carried a limb, the pointer finds it there" {
  set_time_limit(8m)
  (year, seconds) = each((14, 4), (27, 3), (33, 8), (37, 3), (40, 4))
  tab = open_page()
  slide_to(tab, year)
  wait(1s * seconds)

  (grown, to_come) = (Tree.wild(1, year), season.growth_to_come(season.midsummer))
  drawn = portrait.boughs_of(grown, to_come, F32(seconds))
  var tried = 0
  for which, branch in grown.limbs {
    if branch.life is not :living { continue }
    share = 100 * branch.leaves / grown.leaves()
    for tenths in 4..=10 {
      at = drawn[which].point(F32(tenths) / 10)
      if drawn.count(it => branches.is_painted(it, at)) > 1 { continue }
      (x, y) = on_screen(grown, at)
      tab.point_at(css("canvas"), x, y)
      expect caption(tab)
        == "Limb {which + 1}. Living, with {share}% of the leaves. Its knot is tight."
      tried += 1
    }
  }

  expect tried > 40
}

test "on a phone, a tap on the lens, its rim or its caption saws nothing that's behind them" {
  set_time_limit(8m)
  tab = first_picture()
  tab.set_gpu_drawing(false)
  tab.resize(390, 800)
  slide_to(tab, 30)
  wait(3s)
  for place in [(325.0, 260.0), (325.0, 275.5), (300.0, 305.0)] {
    click_at(tab, place)
    expect figures(tab)[0] == "3,032"
  }

  click_at(tab, (250.0, 305.0))
  expect figures(tab)[0] != "3,032"
}

test "the keys alone can saw off a limb and spare the one below it" {
  tab = open_page()
  for key in ["k", "k", "s"] { tab.press(key) }
  expect figures(tab)[0] == "{425 - Tree.wild(1, 6).limbs[1].leaves}"
}

test "the keys can look at any limb, and saw off just that one" {
  (year, which) = each((6, 0), (6, 6), (15, 9), (15, 16), (40, 19), (40, 28))
  tab = open_page()
  slide_to(tab, year)
  grown = Tree.wild(1, year)

  // The choice stops at the top, and comes down again.
  for _ in 0..grown.limbs.size + 2 { tab.press("k") }
  for _ in which + 1..grown.limbs.size { tab.press("j") }
  leaves = grown.limbs[which].leaves
  expect caption(tab)
    .starts_with("Limb {which + 1}. Living, with {100 * leaves / grown.leaves()}% ")
  tab.press("s")
  expect figures(tab)[0] == (grown.leaves() - leaves).with_commas()
  expect caption(tab).starts_with("Limb {which + 1}. Sawn in year {year}.")
}

test "a click or the saw's key saws back a snapped stub, once, and one Undo takes it back" {
  by_keys = each(false, true)
  tab = open_page()
  slide_to(tab, 21)
  wait(3s)
  before = figures(tab)
  expect before[0] == "2,110" and before[2] == "£283"
  (grown, to_come) = (Tree.wild(1, 21), season.growth_to_come(season.midsummer))
  near_tip = on_screen(grown, portrait.boughs_of(grown, to_come, 0)[0].point(0.8))
  if by_keys { tab.press("k") }
  for _ in 0..2 {
    if by_keys { tab.press("s") } else { click_at(tab, near_tip) }
    expect caption(tab) == "Limb 1. Sawn in year 21. It was dead, so it costs no wood."
    expect figures(tab) == before and news(tab) == "No gain or loss in year 21."
  }

  tab.click("Plan")
  expect tab.texts(css(".plan h2")) == ["The plan 1 cut"] and cut_of(tab, 1) == "21"
  tab.click("Close")
  slide_to(tab, 40)
  expect figures(tab)[2] == "£998"
  tab.click("Undo")
  expect figures(tab)[2] == "£948" and tab.count(css(".timeline .cut")) == 0
  expect tab.is_disabled("Undo")
}

test "the saw does nothing to a stub that's too short, or has healed" {
  tab = open_page()
  slide_to(tab, each(26, 29, 30, 40))
  for key in ["k", "s"] { tab.press(key) }
  expect caption(tab).starts_with("Limb 1. Snapped off.") and tab.is_disabled("Undo")
}

test "the key for the saw cuts nothing until a limb of this tree has been chosen" {
  tab = open_page()
  tab.press("s")
  slide_to(tab, 30)
  for _ in 0..20 { tab.press("k") }
  slide_to(tab, 6)
  tab.press("s")
  expect tab.count(css(".timeline .cut")) == 0

  for key in ["k", "h"] { tab.press(key) }
  wait(3s)
  tab.click("Try again")
  tab.press("s")
  expect tab.count(css(".timeline .cut")) == 0
}

// ## Double clicks

test "a double click saws off one limb, and a later click there saws off its neighbor" {
  set_time_limit(8m)
  tab = open_page(on: Device { width: 1280, height: 720 })
  slide_to(tab, 21)
  wait(3s)
  click_twice(tab, (740.0, 160.0))
  expect figures(tab)[0] == "1,846"
  wait(2s)
  click_at(tab, (740.0, 160.0))
  expect figures(tab)[0] == "1,656"

  for _ in 0..2 { tab.click("Undo") }
  click_twice(tab, (730.0, 365.0))
  tab.press("l")
  expect tab.texts(css(".plan h2")) == ["The plan 1 cut"] and cut_of(tab, 8) == "21"
  tab.press("u")
  expect tab.texts(css(".plan h2")) == ["The plan 0 cuts"]
}

test "a double tap on the plan's Close button closes the plan, and no more" {
  set_time_limit(8m)
  tab = open_page(on: phone)
  slide_to(tab, 30)
  wait(3s)
  tab.tap("Plan")
  wait(1s)
  click_twice(tab, (366.0, 349.0), by_touch: true)
  expect tab.count(css(".plan")) == 0 and tab.is_disabled("Undo") and figures(tab)[0] == "3,032"
}

// All that a click could change.
fn state_of(tab: BrowserTab) -> (Text?, Int, Int) {
  (tab.stored(:local, "game"), tab.count(css("dialog")), tab.count(css(".board-card")))
}

// Clicks here, and if that changes anything, expects that quick clicks close by change nothing.
fn only_first_click_counts(
  tab: BrowserTab,
  place: Place,
  by_touch: Bool,
  edit rng: random.Rng,
) -> Bool {
  wait(750ms)
  before = state_of(tab)
  click_at(tab, place, by_touch: by_touch)
  after = state_of(tab)
  if after == before { return false }
  shake = if by_touch { 20.0 } else { 8.0 }
  gaps: List<List<Duration>> = [[50ms], [200ms], [450ms], [150ms, 150ms]]
  for gap in gaps[rng.below(gaps.size)] {
    wait(gap)
    close_by = (place.0 + (rng.float() - 0.5) * shake, place.1 + (rng.float() - 0.5) * shake)
    click_at(tab, close_by, by_touch: by_touch)
    expect state_of(tab) == after
  }

  true
}

test "wherever a click or a tap saws a limb, quick ones after it saw nothing more" {
  set_time_limit(8m)
  (width, by_touch) = each((1280, false), (390, true))
  tab = open_page(on: Device { width, height: 800, has_touch: by_touch })
  var rng = random.new(width), sawn = 0
  for year in [15, 27, 40] {
    slide_to(tab, year)
    wait(3s)
    for _ in 0..8 {
      place = (F64(width / 2 - 90 + rng.below(180)), F64(250 + rng.below(300)))
      if only_first_click_counts(tab, place, by_touch, edit rng) { sawn += 1 }
    }
  }

  expect sawn >= 9
}

test "wherever a click or a tap closes a dialog, quick ones after it leave what was behind alone" {
  set_time_limit(8m)
  (width, by_touch) = each((1280, false), (390, true))
  tab = open_page(on: Device { width, height: 800, has_touch: by_touch })
  slide_to(tab, 30)
  wait(3s)
  var rng = random.new(width), closed = 0
  behind = ["Year", "Prune lowest", "Harvest"].map(label => tab.bounding_box(label))
  for key in ["l", "?"] {
    for at in 0..6 {
      if tab.count(css("dialog")) == 0 { tab.press(key) }
      wait(500ms)
      dialog = tab.bounding_box(css("dialog"))
      if at == 0 { tab.focus("Close") }
      box = match at {
        0 => tab.bounding_box("Close")
        1..=3 => behind[at - 1]
        else => BoundingBox {
          x: F64(width / 2 - 60 + rng.below(120)),
          y: 270.0,
          width: 1.0,
          height: 1.0,
        }
      }

      if at > 0 and box.overlaps(dialog) { continue }
      expect only_first_click_counts(tab, middle_of(box), by_touch, edit rng)
      closed += 1
    }

    if tab.count(css("dialog")) > 0 { tab.press("escape") }
  }

  expect closed >= 4 and tab.is_disabled("Undo") and heading(tab) == "Year 30 of 40"
}

test "a double click on a board shows it close up, and doesn't back out again" {
  set_time_limit(4m)
  tab = usual_harvest()
  var rng = random.new(1)
  expect only_first_click_counts(tab, board_above(tag_box(tab, 1)), false, edit rng)
}

test "quick clicks count on a limb elsewhere, after a miss, and on Prune lowest and Undo" {
  set_time_limit(8m)
  by_touch = each(false, true)
  tab = open_page(on: Device { width: 1280, height: 720, has_touch: by_touch })
  slide_to(tab, 21)
  wait(3s)
  for place in [(798.0, 428.0), (786.0, 428.0), (560.0, 410.0), (730.0, 365.0)] {
    click_at(tab, place, by_touch: by_touch)
    wait(100ms)
  }

  for label in ["Prune lowest", "Prune lowest", "Prune lowest", "Undo", "Undo"] {
    if by_touch { tab.tap(label) } else { tab.click(label) }
    wait(100ms)
  }

  for key in ["x", "x", "u", "l"] { tab.press(key) }
  expect tab.texts(css(".plan h2")) == ["The plan 5 cuts"]
}
