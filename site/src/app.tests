import random
import test_tabs { css, open_tab, wait }
import ./picture/face_knot { FaceKnot }
import ./picture/rack
import ./picture/rings { meters }
import ./rules/grower { Diary, is_for_the_saw }
import ./rules/sawmill
import ./rules/tree { Tree }
import ./visitor {
  Device, boards_best_first, caption, click_at, color, count_in_crown, figures, first_picture,
  has_bark, heading, is_bark, is_blossom, is_green, is_oiled, is_ribbon, is_sawdust, is_sky,
  is_tight_knot, is_wall, is_wood, oiled_knot, open_page, set_cut, skip_ahead, slide_to,
  small_screen, tag_prices, tend_and_harvest,
}

with test_tabs

// ## What the picture shows

test "there's blue sky above green grass" {
  set_time_limit(8m)
  tab = first_picture()
  expect is_sky(color(tab, 780, 200))
  expect is_green(color(tab, 10, 500))
}

test "the trunk is shown in section, and thickens on both sides" {
  set_time_limit(8m)
  tab = first_picture()
  expect is_wood(color(tab, 385, 455)) and is_wood(color(tab, 415, 455))
  expect is_green(color(tab, 355, 455)) and is_green(color(tab, 445, 455))
  slide_to(tab, 40)
  skip_ahead(tab, 2s)
  expect is_wood(color(tab, 355, 455)) and is_wood(color(tab, 445, 455))
}

test "the leaves are green in summer and orange in autumn, and give way to blossom" {
  set_time_limit(8m)
  tab = first_picture()
  expect count_in_crown(tab, is_green) >= 7 and count_in_crown(tab, is_blossom) == 0
  skip_ahead(tab, 2250ms)
  expect count_in_crown(tab, it => Int(it.r) > Int(it.g) + 40 and it.b < 90) >= 7
  skip_ahead(tab, 2s)
  expect count_in_crown(tab, is_blossom) >= 3
}

test "a click saws off that limb, which falls to the grass" {
  set_time_limit(8m)
  tab = first_picture()
  expect has_bark(tab, 495, 343) and not has_bark(tab, 495, 455)
  expect not is_sawdust(color(tab, 733, 278))
  click_at(tab, (500.0, 350.0))
  wait(250ms)

  // This is a speck of sawdust, under the lens.
  expect is_sawdust(color(tab, 733, 278))
  skip_ahead(tab, 500ms)
  expect not has_bark(tab, 495, 343) and has_bark(tab, 495, 455)
  expect is_wood(color(tab, 355, 325))
}

test "a limb that awaits a cut wears a ribbon, and falls when it's due" {
  set_time_limit(8m)
  tab = first_picture()
  tab.set_gpu_drawing(false)
  slide_to(tab, 7)
  tab.press("x")
  slide_to(tab, 6)
  skip_ahead(tab, 2s)
  expect is_ribbon(color(tab, 438, 368)) and is_wood(color(tab, 362, 326))
  expect not has_bark(tab, 495, 455)
  tab.set_gpu_drawing(false)
  tab.click("Go on")
  skip_ahead(tab, 4s)
  expect has_bark(tab, 495, 455) and not is_ribbon(color(tab, 442, 372))
}

test "a limb wears its ribbon before it snaps and after, until the saw makes dust of its stub" {
  set_time_limit(8m)
  tab = first_picture()
  tab.set_gpu_drawing(false)
  slide_to(tab, 22)
  tab.press("x")
  slide_to(tab, 19)
  skip_ahead(tab, 2s)
  expect is_ribbon(color(tab, 448, 419))
  slide_to(tab, 21)
  skip_ahead(tab, 2s)
  expect is_ribbon(color(tab, 444, 423)) and is_ribbon(color(tab, 706, 309))
  expect is_bark(color(tab, 722, 302)) and not is_sawdust(color(tab, 745, 340))
  tab.set_gpu_drawing(false)
  tab.press("x")
  skip_ahead(tab, 500ms)
  expect not is_ribbon(color(tab, 444, 423)) and not is_ribbon(color(tab, 706, 309))
  expect not is_bark(color(tab, 722, 302)) and is_sawdust(color(tab, 745, 340))
}

test "the lens shows a tight knot, then a loose one, then clear wood and bark" {
  set_time_limit(8m)
  tab = first_picture()
  tab.set_gpu_drawing(false)
  slide_to(tab, 11)
  tab.click("Prune lowest")
  slide_to(tab, 18)
  skip_ahead(tab, 2s)
  expect is_tight_knot(color(tab, 622, 339))
  expect is_bark(color(tab, 658, 326))
  expect is_wood(color(tab, 700, 315))
  expect is_bark(color(tab, 721, 315))
  expect is_green(color(tab, 745, 315))

  // Going outward, each year's dark late wood gives way sharply to the next one's pale early wood.
  shades = List.filled_by(28, k => Int(color(tab, 684 + k, 370).g))
  expect List.filled_by(26, k => shades[k + 2] - shades[k]).count(rise => rise > 15) >= 3
}

test "the sawmill marks the trunk, then hangs the boards and oils them, and a click shows one's knots" {
  set_time_limit(8m)
  tab = first_picture()
  tab.set_gpu_drawing(false)
  tend_and_harvest(tab)
  skip_ahead(tab, 4750ms)
  expect is_wall(color(tab, 470, 140)) and is_wall(color(tab, 300, 60))
  expect is_green(color(tab, 361, 476))
  clear_mark = color(tab, 322, 476)
  expect clear_mark.g > 190 and clear_mark.b < 100

  skip_ahead(tab, 1750ms)
  expect is_wood(color(tab, 474, 140)) and not is_oiled(color(tab, 474, 140))
  skip_ahead(tab, 9s)
  expect is_oiled(color(tab, 474, 140)) and is_oiled(color(tab, 745, 445))
  expect is_tight_knot(color(tab, 574, 208))

  click_at(tab, (645.0, 400.0))
  tab.point_at(css("canvas"), 659.0, 240.0)
  skip_ahead(tab, 2s)
  expect [607, 608, 609].any(x => color(tab, x, 240).b > 230)
  expect is_bark(color(tab, 671, 85)) and is_oiled(color(tab, 639, 85))
}

test "every board on the wall has its own grade and price on its tag, and its own knots" {
  set_time_limit(8m)
  tab = first_picture()
  tab.set_gpu_drawing(false)
  tab.resize(1400, 1000)
  tend_and_harvest(tab)
  skip_ahead(tab, 16s)

  var diary = Diary { seed: 1, year: 40 }
  for year in 8..=24 { diary.set(year - 8, year) }
  boards = boards_best_first(diary.tree())
  expect tab.texts(css(".tag")) == boards.map(it => "£{it.price()}")

  // Each tag hangs three pixels below the middle of its board's foot.
  feet = List.filled_by(boards.size, k => {
    tag = tab.bounding_box(css(".tag.grade-{boards[k].grade().name}:nth-of-type({k + 1})"))
    (tag.x + tag.width / 2.0, tag.y - 3.0)
  })

  scale = (feet[1].0 - feet[0].0) / F64(meters(boards[0].width + boards[1].width) / 2 + rack.gap)
  for k, sawn in boards {
    (x, y) = feet[k]
    for knot in sawn.knots {
      across = F64(FaceKnot.of(knot, meters(sawn.width)).center.x)
      up = (knot.height - sawn.slot.bottom * 100).clamp(20, sawn.slot.length() - 20)
      expect oiled_knot(tab, x + across * scale, y - F64(meters(up)) * scale) == knot.grip
    }

    if sawn.grade() != :clear { continue }
    for up in 100..sawn.slot.length() by 200 {
      expect oiled_knot(tab, x, y - F64(meters(up)) * scale) is none
    }
  }
}

test "on a phone, the caption and the price tags keep clear of the notes and the controls" {
  set_time_limit(8m)
  tab = first_picture()
  tab.set_gpu_drawing(false)
  tab.resize(390, 800)
  wait(500ms)
  (notes, label) = (tab.bounding_box(css(".notes")), tab.bounding_box(css(".caption")))
  expect notes.y + notes.height < label.y < 400.0 and label.x + label.width <= 390.0
  tend_and_harvest(tab)
  wait(15s)
  bar = tab.bounding_box(css(".controls"))
  expect tab.bounding_boxes(css(".tag")).all(tag => tag.y + tag.height < bar.y)
}

test "it stays summer for someone who prefers less motion" {
  set_time_limit(8m)
  tab = first_picture(on: Device { ..small_screen, is_motion_reduced: true })
  skip_ahead(tab, 2250ms)
  expect count_in_crown(tab, is_green) >= 7
}

test "the same tree is drawn again after the GPU has been lost" {
  set_time_limit(8m)
  tab = first_picture()
  tab.set_gpu_drawing(false)
  slide_to(tab, 40)
  tab.lose_gpu()
  skip_ahead(tab, 10s)
  expect is_wood(color(tab, 355, 455)) and is_wood(color(tab, 445, 455))
}

test "a limb fades under the pointer, and the caption tells of it" {
  set_time_limit(8m)
  tab = first_picture()
  tab.click("Pause")
  expect has_bark(tab, 495, 343)
  tab.point_at(css("canvas"), 500.0, 350.0)
  wait(250ms)
  expect not has_bark(tab, 495, 343) and figures(tab)[0] == "425"
  tab.point_at(css("canvas"), 345.0, 322.0)
  share = 100 * Tree.wild(1, 6).limbs[1].leaves / 425
  expect share != 8
    and caption(tab) == "Limb 2. Living, with {share}% of the leaves. Its knot is tight."
}

// ## The controls and the text

test "a browser with no GPU is told so" {
  expect open_tab("/").is_visible("This page needs WebGPU.")
}

test "a year takes six seconds, or one in a hurry, and waits for a pause or the help" {
  tab = open_page()
  expect heading(tab) == "Year 6 of 40"
  wait(12s)
  expect heading(tab) == "Year 8 of 40"
  tab.click("Pause")
  wait(12s)
  tab.click("Go on")
  tab.press("?")
  wait(12s)
  tab.click("Close")
  expect heading(tab) == "Year 8 of 40"
  tab.click("Hurry")
  wait(4500ms)
  expect heading(tab) == "Year 12 of 40"
}

test "the notes count the leaves that pruning costs, and warn of a thin crown" {
  tab = open_page()
  expect figures(tab) == ["425", "10 cm", "£0", "£0"]
  expect tab.has_text(css(".advice"), "Tap a limb")
  tab.click("Prune lowest")
  expect figures(tab)[0] == "{425 - Tree.wild(1, 6).limbs[0].leaves}"
  for _ in 0..9 { tab.press("x") }
  expect figures(tab)[0] == "30" and tab.is_disabled("Prune lowest")
  expect tab.has_text(css(".advice"), "The crown is thin")
}

test "the notes point out dead limbs until they're pruned" {
  tab = open_page()
  wait(18s)
  expect tab.has_text(css(".advice"), "around 1 dead limb.")
  tab.click("Prune lowest")
  expect tab.has_text(css(".advice"), "fading in the shade")
}

test "sliding back undoes a cut, which is made again whenever its year comes" {
  tab = open_page()
  slide_to(tab, 9)
  tab.click("Prune lowest")
  slide_to(tab, 7)
  expect tab.count(css(".timeline .grown")) == 2
  slide_to(tab, 10)
  expect heading(tab) == "Year 10 of 40" and not tab.has_text(css(".advice"), "dead limb")
  expect tab.attribute(css(".timeline .cut"), "x") == "31"

  slide_to(tab, 8)
  tab.click("Go on")
  wait(12s)
  expect heading(tab) == "Year 10 of 40" and not tab.has_text(css(".advice"), "dead limb")
  expect tab.attribute(css(".timeline .cut"), "x") == "31"
}

test "pruning early moves that limb's cut, and the others are made as the years run" {
  tab = open_page()
  tend_and_harvest(tab)
  slide_to(tab, 10)
  expect figures(tab)[0] == "738"
  tab.click("Prune lowest")
  expect caption(tab) == "Limb 4. Sawn in year 10. It costs wood from next year."
  expect tab.count(css(".timeline .cut")) == 16 and tab.count(css(".timeline .cut[x='51']")) == 0
  tab.click("Go on")
  wait(12s)
  expect caption(tab) == "Limb 5. Sawn in year 12. It costs wood from next year."
  tab.click("Hurry")
  wait(32s)
  expect heading(tab) == "£1,790 in 40 years"
}

test "as the years run, the lens follows the saw to a snapped stub" {
  tab = open_page()
  slide_to(tab, 22)
  tab.click("Plan")
  set_cut(tab, 2, "23")
  set_cut(tab, 9, "30")
  tab.click("Close")
  tab.click("Go on")
  wait(6s)
  expect caption(tab) == "Limb 2. Sawn in year 23. It was dead, so it costs no wood."
}

type Move = slide | prune | wait_a_year | harvest | try_again | undo

const usual_moves: List<Move> = [
  :slide, :slide, :slide, :prune, :prune, :prune, :wait_a_year, :harvest, :try_again, :undo, :undo,
]

test "after each move, the page shows the tree and the cuts that a plain list gives" {
  set_time_limit(4m)
  tab = open_page()
  var diary = Diary { seed: 1 }, rng = random.new(each(0..8))

  // The diary before each step, and whether Undo brings back all of it.
  var history = List<(Diary, Bool)>()
  for _ in 0..50 {
    match usual_moves[rng.below(usual_moves.size)] {
      :slide => {
        year = 6 + rng.below(35)
        slide_to(tab, year)

        // A slider that hasn't moved sends no event.
        if year != diary.year { (diary.year, diary.is_felled) = (year, false) }
      }
      :prune => {
        tab.press("x")
        lowest = diary.tree().limbs.find_where(is_for_the_saw)
        if not diary.is_felled and lowest is some(which) {
          history.push((diary, false))
          diary.set(which, diary.year)
        }
      }
      :wait_a_year => {
        if not diary.is_felled and tab.is_visible("Go on") { tab.click("Go on") }
        wait(6s)
        if diary.year == 40 { diary.is_felled = true }
        if not diary.is_felled { diary.year += 1 }
      }
      :harvest => {
        tab.press("h")
        diary.is_felled = true
      }
      :try_again => if diary.is_felled {
        wait(3s)
        tab.click("Try again")
        history.push((diary, true))
        diary = Diary { seed: 1 }
      }
      :undo => {
        expect tab.is_disabled("Undo") == history.is_empty()
        tab.press("u")
        if history.pop() is some((earlier, is_whole)) {
          if is_whole { diary = earlier } else { diary.cuts = earlier.cuts }
        }
      }
    }

    expected = diary.tree()
    worth = "£{sawmill.value(sawmill.saw(expected)).with_commas()}"
    if diary.is_felled {
      expect heading(tab) == "{worth} in {diary.year} years"
    } else {
      expect heading(tab) == "Year {diary.year} of 40"
      expect figures(tab)[..3]
        == [expected.leaves().with_commas(), "{expected.radii()[13] / 5} cm", worth]
    }

    years = Set.of(diary.cuts.map(cut => cut.year))
    expect tab.count(css(".timeline .cut")) == years.size
    for year in years {
      expect tab.count(css(".timeline .cut[x='{(year - 6) * 10 + 1}']")) == 1
    }
  }
}

test "the lens's caption follows a limb through its life" {
  tab = open_page()
  expect caption(tab) == "Limb 1. Living, with 8% of the leaves. Its knot is tight."
  slide_to(tab, 22)
  expect caption(tab) == "Limb 1. Snapped off. The stub's knot is growing loose."
  slide_to(tab, 11)
  expect caption(tab) == "Limb 1. Dead in the shade. Its knot is growing loose."
  tab.click("Prune lowest")
  expect caption(tab) == "Limb 1. Sawn in year 11. It was dead, so it costs no wood."
  slide_to(tab, 12)
  expect caption(tab) == "Limb 1. Sawn in year 11. The stub's knot is growing loose."
  slide_to(tab, 15)
  expect caption(tab) == "Limb 1. Sawn in year 11. Clear wood has closed over it."
}

test "the lens follows a snapped stub until it has healed, sawn back or left alone" {
  tab = open_page()
  (loose, clear) = ("The stub's knot is growing loose.", "Clear wood has closed over it.")
  for (year, told) in [(25, loose), (26, "{loose} It's too short to saw."), (30, clear)] {
    slide_to(tab, year)
    expect caption(tab) == "Limb 1. Snapped off. {told}"
  }

  slide_to(tab, 29)
  expect caption(tab).contains(loose)
  slide_to(tab, 22)
  tab.press("x")
  for (year, told) in [(24, loose), (25, clear)] {
    slide_to(tab, year)
    expect caption(tab) == "Limb 1. Sawn in year 22. {told}"
  }
}

test "a tree that's left alone is harvested at forty, and the ledger adds up" {
  tab = open_page()
  tab.click("Hurry")
  wait(40s)
  expect heading(tab) == "£948 in 40 years"
  expect tab.texts(css(".grades li")) == [
    "0 Clear no knots £0",
    "15 Sound tight knots only £712",
    "11 Rustic one loose knot £169",
    "10 Crate several loose knots £67",
  ]
  expect tab.has_text(css(".advice"), "just what it makes unpruned")
}

test "the ledger credits good timing, and the slider stands the tree up again" {
  tab = open_page()
  tend_and_harvest(tab)
  tab.press("x")
  expect heading(tab) == "£1,755 in 40 years"
  expect tab.texts(css(".advice"))
    == ["Unpruned, it would have made £948. Your timing earned £807."]
  slide_to(tab, 30)
  expect heading(tab) == "Year 30 of 40" and tab.count(css(".timeline .cut")) == 17
}

test "the ledger says when a trunk is too thin" {
  tab = open_page()
  tab.press("h")
  wait(12s)
  expect heading(tab) == "£0 in 6 years" and tab.has_text(css(".advice"), "too thin")
}

test "the boards hang best first, and their tags add up to the ledger's total" {
  tab = open_page()
  tend_and_harvest(tab)
  expect tab.count(css(".tag")) == 0
  wait(15s)
  prices = tag_prices(tab)
  expect prices.size == 34 and prices.sum() == 1755 and prices[..12].sum() == 990
  expect tab.count(css(".tag.grade-clear")) == 12
}

test "the zoom buttons and the wheel close in, a drag doesn't prune, and a harvest backs out" {
  set_time_limit(8m)
  tab = open_page()
  expect tab.is_disabled("Zoom out")
  tab.click("Zoom in")
  tab.click("Show all")
  expect tab.is_disabled("Zoom out")
  tab.scroll_by(css("canvas"), 0.0, -30.0)
  expect not tab.is_disabled("Zoom out")
  tab.click("Show all")

  tab.point_at(css("canvas"), 600.0, 300.0)
  tab.pointer_down()
  tab.point_at(css("canvas"), 720.0, 510.0)
  tab.pointer_up()
  expect figures(tab)[0] == "425"
  click_at(tab, (720.0, 510.0))
  expect figures(tab)[0] == "{425 - Tree.wild(1, 6).limbs[0].leaves}"

  tab.click("Zoom in")
  tab.click("Harvest")
  expect tab.is_disabled("Zoom out")
}

test "after a harvest there's a price to beat, and the same sapling or a new one to plant" {
  tab = open_page()
  tend_and_harvest(tab)
  expect tab.texts(css(".rival")) == ["The old forester gets £2,121 for it."]
  wait(3s)
  tab.click("Try again")
  expect figures(tab) == ["425", "10 cm", "£0", "£0"] and tab.count(css(".timeline .cut")) == 0
  wait(6s)
  expect heading(tab) == "Year 7 of 40"

  tab.click("Harvest")
  expect tab.is_disabled("New tree")
  wait(3s)
  tab.click("New tree")
  expect heading(tab) == "Year 6 of 40" and figures(tab)[0] != "425"
}

test "undoing Try again or New tree brings back the harvest that was left, with its boards" {
  tab = open_page()
  tend_and_harvest(tab, at: 22)
  wait(3s)
  tab.click(each("Try again", "New tree"))
  wait(7s)
  expect heading(tab) == "Year 7 of 40" and tab.count(css(".timeline .cut")) == 0
  tab.click("Undo")
  expect heading(tab) == "£390 in 22 years" and tab.count(css(".timeline .cut")) == 17
  wait(2s)
  expect tag_prices(tab).sum() == 390
  slide_to(tab, 40)
  expect figures(tab)[2] == "£1,755"
}

test "random play never breaks the page" {
  set_time_limit(8m)
  tab = open_page()
  tab.run_random_steps(150)
}
