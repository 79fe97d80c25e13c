import test_tabs { BrowserTab, css, wait }
import ../picture/face_knot { FaceKnot }
import ../rules/grower { Diary }
import ../visitor {
  boards_best_first, click_at, color, first_picture, is_bark, is_green, is_oiled, is_tight_knot,
  is_wall, is_wood, look_closely, oiled_knot, open_page, phone, skip_ahead, tag_prices,
  tend_and_harvest, usual_harvest,
}

with test_tabs

fn tags_are_apart(tab: BrowserTab) {
  boxes = tab.bounding_boxes(css(".tag"))
  for at, tag in boxes { expect boxes[..at].all(other => not other.overlaps(tag)) }
  expect not tab.overflows_horizontally(css(".tag"))
}

test "on a phone, no tag touches another tag, a board or the bar" {
  set_time_limit(8m)
  tab = open_page(on: phone)
  tend_and_harvest(tab)
  skip_ahead(tab, 16s)
  tags_are_apart(tab)
  expect tab.count(css(".tag")) == 34
  for tag in tab.bounding_boxes(css(".tag")) {
    middle = tag.x + tag.width / 2.0
    expect [8.0, 20.0, 32.0].any(up => is_oiled(tab.color_at(css("canvas"), middle, tag.y - up)))
    for x in [tag.x, middle, tag.x + tag.width] {
      expect not is_oiled(tab.color_at(css("canvas"), x, tag.y + tag.height + 1.0))
    }

    expect not tag.overlaps(tab.bounding_box(css(".controls")))
  }
}

test "tags stay apart in any window, and a board that has none shows its price close up" {
  set_time_limit(8m)
  tab = usual_harvest(on: phone)
  for (width, height) in [(1280, 800), (800, 600), (844, 390), (320, 568)] {
    tab.resize(width, height)
    wait(500ms)
    tags_are_apart(tab)
  }

  expect not tab.texts(css(".tag")).has("£38")
  look_closely(tab, 11)
  expect tab.texts(css(".board-card h3")) == ["Clear board, £38"]
  wait(2s)
  tags_are_apart(tab)
}

test "the sawmill marks the trunk, then hangs the boards and oils them, and a click shows one's knots" {
  set_time_limit(8m)
  tab = first_picture()
  tab.set_gpu_drawing(false)
  tend_and_harvest(tab)
  skip_ahead(tab, 4750ms)
  expect is_wall(color(tab, 470, 140)) and is_wall(color(tab, 300, 60))
  expect is_green(color(tab, 361, 476))
  clear_mark = color(tab, 322, 476)
  expect clear_mark.g > 190 and clear_mark.b < 100

  skip_ahead(tab, 1750ms)
  expect is_wood(color(tab, 474, 140)) and not is_oiled(color(tab, 474, 140))
  skip_ahead(tab, 9s)
  expect is_oiled(color(tab, 474, 140)) and is_oiled(color(tab, 745, 445))
  expect is_tight_knot(color(tab, 574, 208))

  click_at(tab, (645.0, 400.0))
  tab.point_at(css("canvas"), 659.0, 240.0)
  skip_ahead(tab, 2s)
  expect [607, 608, 609].any(x => color(tab, x, 240).b > 230)
  expect is_bark(color(tab, 671, 85)) and is_oiled(color(tab, 639, 85))
}

test "every board on the wall has its own grade and price on its tag, and its own knots" {
  set_time_limit(8m)
  tab = first_picture()
  tab.set_gpu_drawing(false)
  tab.resize(1400, 1000)
  tend_and_harvest(tab)
  skip_ahead(tab, 16s)

  var diary = Diary { seed: 1, year: 40 }
  for year in 8..=24 { diary.set(year - 8, year) }
  boards = boards_best_first(diary.tree())
  expect tab.texts(css(".tag")) == boards.map(it => "£{it.price()}")

  // Each tag hangs three pixels below the middle of its board's foot.
  feet = List.filled_by(boards.size, k => {
    tag = tab.bounding_box(css(".tag.grade-{boards[k].grade().name}:nth-of-type({k + 1})"))
    (tag.x + tag.width / 2.0, tag.y - 3.0)
  })

  scale = (feet[1].0 - feet[0].0) / F64(meters(boards[0].width + boards[1].width) / 2 + rack.gap)
  for k, sawn in boards {
    (x, y) = feet[k]
    for knot in sawn.knots {
      across = F64(FaceKnot.of(knot, meters(sawn.width)).center.x)
      up = (knot.height - sawn.slot.bottom * 100).clamp(20, sawn.slot.length() - 20)
      expect oiled_knot(tab, x + across * scale, y - F64(meters(up)) * scale) == knot.grip
    }

    if sawn.grade() != :clear { continue }
    for up in 100..sawn.slot.length() by 200 {
      expect oiled_knot(tab, x, y - F64(meters(up)) * scale) is none
    }
  }
}

test "the boards hang best first, and their tags add up to the ledger's total" {
  tab = open_page()
  tend_and_harvest(tab)
  expect tab.count(css(".tag")) == 0
  wait(15s)
  prices = tag_prices(tab)
  expect prices.size == 34 and prices.sum() == 1755 and prices[..12].sum() == 990
  expect tab.count(css(".tag.grade-clear")) == 12
}
