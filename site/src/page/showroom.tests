import test_tabs { BrowserTab, css, wait }
import ../visitor {
  is_oiled, look_closely, open_page, phone, skip_ahead, tend_and_harvest, usual_harvest,
}

with test_tabs

fn tags_are_apart(tab: BrowserTab) {
  boxes = tab.bounding_boxes(css(".tag"))
  for at, tag in boxes { expect boxes[..at].all(other => not other.overlaps(tag)) }
  expect not tab.overflows_horizontally(css(".tag"))
}

test "on a phone, no tag touches another tag, a board or the bar" {
  set_time_limit(8m)
  tab = open_page(on: phone)
  tend_and_harvest(tab)
  skip_ahead(tab, 16s)
  tags_are_apart(tab)
  expect tab.count(css(".tag")) == 34
  for tag in tab.bounding_boxes(css(".tag")) {
    middle = tag.x + tag.width / 2.0
    expect [8.0, 20.0, 32.0].any(up => is_oiled(tab.color_at(css("canvas"), middle, tag.y - up)))
    for x in [tag.x, middle, tag.x + tag.width] {
      expect not is_oiled(tab.color_at(css("canvas"), x, tag.y + tag.height + 1.0))
    }

    expect not tag.overlaps(tab.bounding_box(css(".controls")))
  }
}

test "tags stay apart in any window, and a board that has none shows its price close up" {
  set_time_limit(8m)
  tab = usual_harvest(on: phone)
  for (width, height) in [(1280, 800), (800, 600), (844, 390), (320, 568)] {
    tab.resize(width, height)
    wait(500ms)
    tags_are_apart(tab)
  }

  expect not tab.texts(css(".tag")).has("£38")
  look_closely(tab, 11)
  expect tab.texts(css(".board-card h3")) == ["Clear board, £38"]
  wait(2s)
  tags_are_apart(tab)
}
