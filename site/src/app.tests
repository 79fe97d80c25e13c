// Tests of the page as a whole. Each part has its own beside it.
import random
import test_tabs { css, open_tab, wait }
import ./rules/grower { Diary, is_for_the_saw }
import ./rules/sawmill
import ./visitor {
  color, figures, first_picture, heading, is_wood, open_page, set_cut, skip_ahead, slide_to,
}

with test_tabs

test "README.md's example goes as it says" {
  set_time_limit(4m)
  tab = open_page()
  slide_to(tab, 40)
  expect figures(tab)[2] == "£948"
  slide_to(tab, 7)
  tab.click("Prune lowest")
  slide_to(tab, 40)
  tab.click("Harvest")
  expect heading(tab) == "£1,148 in 40 years"
  expect tab.texts(css(".rival")) == ["The old forester gets £2,121 for it."]
  for label in ["Plan", "Take the forester's plan"] { tab.click(label) }
  set_cut(tab, 14, "16")
  expect heading(tab) == "£2,146 in 40 years"
  expect tab.texts(css(".rival")) == ["You beat the old forester's £2,121!"]
}

test "the same tree is drawn again after the GPU has been lost" {
  set_time_limit(8m)
  tab = first_picture()
  tab.set_gpu_drawing(false)
  slide_to(tab, 40)
  tab.lose_gpu()
  skip_ahead(tab, 10s)
  expect is_wood(color(tab, 355, 455)) and is_wood(color(tab, 445, 455))
}

test "a browser with no GPU is told so" {
  expect open_tab("/").is_visible("This page needs WebGPU.")
}

type Move = slide | prune | wait_a_year | harvest | try_again | undo

const usual_moves: List<Move> = [
  :slide, :slide, :slide, :prune, :prune, :prune, :wait_a_year, :harvest, :try_again, :undo, :undo,
]

test "after each move, the page shows the tree and the cuts that a plain list gives" {
  set_time_limit(4m)
  tab = open_page()
  var diary = Diary { seed: 1 }, rng = random.new(each(0..8))

  // The diary before each step, and whether Undo brings back all of it.
  var history = List<(Diary, Bool)>()
  for _ in 0..50 {
    match usual_moves[rng.below(usual_moves.size)] {
      :slide => {
        year = 6 + rng.below(35)
        slide_to(tab, year)

        // A slider that hasn't moved sends no event.
        if year != diary.year { (diary.year, diary.is_felled) = (year, false) }
      }
      :prune => {
        tab.press("x")
        lowest = diary.tree().limbs.find_where(is_for_the_saw)
        if not diary.is_felled and lowest is some(which) {
          history.push((diary, false))
          diary.set(which, diary.year)
        }
      }
      :wait_a_year => {
        if not diary.is_felled and tab.is_visible("Go on") { tab.click("Go on") }
        wait(6s)
        if diary.year == 40 { diary.is_felled = true }
        if not diary.is_felled { diary.year += 1 }
      }
      :harvest => {
        tab.press("h")
        diary.is_felled = true
      }
      :try_again => if diary.is_felled {
        wait(3s)
        tab.click("Try again")
        history.push((diary, true))
        diary = Diary { seed: 1 }
      }
      :undo => {
        expect tab.is_disabled("Undo") == history.is_empty()
        tab.press("u")
        if history.pop() is some((earlier, is_whole)) {
          if is_whole { diary = earlier } else { diary.cuts = earlier.cuts }
        }
      }
    }

    expected = diary.tree()
    worth = "£{sawmill.value(sawmill.saw(expected)).with_commas()}"
    if diary.is_felled {
      expect heading(tab) == "{worth} in {diary.year} years"
    } else {
      expect heading(tab) == "Year {diary.year} of 40"
      expect figures(tab)[..3]
        == [expected.leaves().with_commas(), "{expected.radii()[13] / 5} cm", worth]
    }

    years = Set.of(diary.cuts.map(cut => cut.year))
    expect tab.count(css(".timeline .cut")) == years.size
    for year in years {
      expect tab.count(css(".timeline .cut[x='{(year - 6) * 10 + 1}']")) == 1
    }
  }
}

test "random play never breaks the page" {
  set_time_limit(8m)
  tab = open_page()
  tab.run_random_steps(150)
}
