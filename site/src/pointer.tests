import test_tabs { css, wait }
import ./picture/branches
import ./picture/portrait
import ./picture/season
import ./rules/tree { Tree }
import ./visitor {
  Place, caption, click_at, cut_of, figures, first_picture, news, open_page, slide_to,
}

with test_tabs

// Where a point of this tree is drawn in summer. The window is 1,280 pixels wide, and the ground is
// 680 pixels down.
fn on_screen(grown: Tree, at: Vec2) -> Place {
  height = portrait.height_of(grown, season.growth_to_come(season.midsummer))
  pixel = (height * 1.13 + 0.45) / 680
  (F64(640 + at.x / pixel), F64(680 - at.y / pixel))
}

test "a click on a limb that the breeze has moved saws off that limb, and not its neighbor" {
  tab = open_page()
  slide_to(tab, 36)
  wait(3s)
  click_at(tab, (822.0, 166.0))
  grown = Tree.wild(1, 36)
  expect figures(tab)[0] == (grown.leaves() - grown.limbs[21].leaves).with_commas()
}

test "wherever the breeze has carried a limb, the pointer finds it there" {
  set_time_limit(8m)
  (year, seconds) = each((14, 4), (27, 3), (33, 8), (37, 3), (40, 4))
  tab = open_page()
  slide_to(tab, year)
  wait(1s * seconds)

  (grown, to_come) = (Tree.wild(1, year), season.growth_to_come(season.midsummer))
  drawn = portrait.boughs_of(grown, to_come, F32(seconds))
  var tried = 0
  for which, branch in grown.limbs {
    if branch.life is not :living { continue }
    share = 100 * branch.leaves / grown.leaves()
    for tenths in 4..=10 {
      at = drawn[which].point(F32(tenths) / 10)
      if drawn.count(it => branches.is_painted(it, at)) > 1 { continue }
      (x, y) = on_screen(grown, at)
      tab.point_at(css("canvas"), x, y)
      expect caption(tab)
        == "Limb {which + 1}. Living, with {share}% of the leaves. Its knot is tight."
      tried += 1
    }
  }

  expect tried > 40
}

test "on a phone, a tap on the lens, its rim or its caption saws nothing that's behind them" {
  set_time_limit(8m)
  tab = first_picture()
  tab.set_gpu_drawing(false)
  tab.resize(390, 800)
  slide_to(tab, 30)
  wait(3s)
  for place in [(325.0, 260.0), (325.0, 275.5), (300.0, 305.0)] {
    click_at(tab, place)
    expect figures(tab)[0] == "3,032"
  }

  click_at(tab, (250.0, 305.0))
  expect figures(tab)[0] != "3,032"
}

test "the keys alone can saw off a limb and spare the one below it" {
  tab = open_page()
  for key in ["k", "k", "s"] { tab.press(key) }
  expect figures(tab)[0] == "{425 - Tree.wild(1, 6).limbs[1].leaves}"
}

test "the keys can look at any limb, and saw off just that one" {
  (year, which) = each((6, 0), (6, 6), (15, 9), (15, 16), (40, 19), (40, 28))
  tab = open_page()
  slide_to(tab, year)
  grown = Tree.wild(1, year)

  // The choice stops at the top, and comes down again.
  for _ in 0..grown.limbs.size + 2 { tab.press("k") }
  for _ in which + 1..grown.limbs.size { tab.press("j") }
  leaves = grown.limbs[which].leaves
  expect caption(tab)
    .starts_with("Limb {which + 1}. Living, with {100 * leaves / grown.leaves()}% ")
  tab.press("s")
  expect figures(tab)[0] == (grown.leaves() - leaves).with_commas()
  expect caption(tab).starts_with("Limb {which + 1}. Sawn in year {year}.")
}

test "a click or the saw's key saws back a snapped stub, once, and one Undo takes it back" {
  by_keys = each(false, true)
  tab = open_page()
  slide_to(tab, 21)
  wait(3s)
  before = figures(tab)
  expect before[0] == "2,110" and before[2] == "£283"
  (grown, to_come) = (Tree.wild(1, 21), season.growth_to_come(season.midsummer))
  near_tip = on_screen(grown, portrait.boughs_of(grown, to_come, 0)[0].point(0.8))
  if by_keys { tab.press("k") }
  for _ in 0..2 {
    if by_keys { tab.press("s") } else { click_at(tab, near_tip) }
    expect caption(tab) == "Limb 1. Sawn in year 21. It was dead, so it costs no wood."
    expect figures(tab) == before and news(tab) == "No gain or loss in year 21."
  }

  tab.click("Plan")
  expect tab.texts(css(".plan h2")) == ["The plan 1 cut"] and cut_of(tab, 1) == "21"
  tab.click("Close")
  slide_to(tab, 40)
  expect figures(tab)[2] == "£998"
  tab.click("Undo")
  expect figures(tab)[2] == "£948" and tab.count(css(".timeline .cut")) == 0
  expect tab.is_disabled("Undo")
}

test "the saw does nothing to a stub that's too short, or has healed" {
  tab = open_page()
  slide_to(tab, each(26, 29, 30, 40))
  for key in ["k", "s"] { tab.press(key) }
  expect caption(tab).starts_with("Limb 1. Snapped off.") and tab.is_disabled("Undo")
}

test "the key for the saw cuts nothing until a limb of this tree has been chosen" {
  tab = open_page()
  tab.press("s")
  slide_to(tab, 30)
  for _ in 0..20 { tab.press("k") }
  slide_to(tab, 6)
  tab.press("s")
  expect tab.count(css(".timeline .cut")) == 0

  for key in ["k", "h"] { tab.press(key) }
  wait(3s)
  tab.click("Try again")
  tab.press("s")
  expect tab.count(css(".timeline .cut")) == 0
}
