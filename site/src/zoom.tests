import test_tabs { BrowserTab, css, wait }
import ./visitor { click_at, first_picture, open_page, tend_and_harvest }

with test_tabs

// Clicks a board just above its tag, and waits for the camera.
fn click_board(tab: BrowserTab, number: Int) {
  tag = tab.bounding_box(css(".tag:nth-of-type({number})"))
  click_at(
    tab,
    (tag.x + tag.width / 2.0).to_int_clamped(0, 9999),
    tag.y.to_int_clamped(0, 9999) - 30,
  )
  wait(2s)
}

// How far the picture moves when it's dragged 20 pixels down and to the right.
fn distance_dragged(tab: BrowserTab) -> F64 {
  before = tab.bounding_box(css(".tag:nth-of-type(1)"))
  tab.point_at(css("canvas"), 380.0, 320.0)
  tab.pointer_down()
  tab.point_at(css("canvas"), 400.0, 340.0)
  tab.pointer_up()
  wait(250ms)
  after = tab.bounding_box(css(".tag:nth-of-type(1)"))
  max((after.x - before.x).abs(), (after.y - before.y).abs())
}

test "the close view of the last board in a row doesn't jump when it's dragged" {
  set_time_limit(4m)
  tab = open_page()
  tend_and_harvest(tab)
  wait(15s)
  click_board(tab, 17)
  expect 19.0 < distance_dragged(tab) < 21.0
}

test "a drag moves the picture no further than the pointer, after any close view or new window" {
  set_time_limit(8m)
  tab = first_picture()
  tab.set_gpu_drawing(false)
  tab.resize(1280, 800)
  tend_and_harvest(tab)
  wait(15s)
  for number in [1, 9, 17, 18, 26, 34] {
    click_board(tab, number)
    tab.resize(820, 560)
    wait(2s)
    expect distance_dragged(tab) < 21.0
    tab.resize(1280, 800)
    tab.click("Show all")
    wait(2s)

    click_board(tab, number)
    expect distance_dragged(tab) < 21.0
    tab.click("Show all")
    wait(2s)
  }
}

test "the keys give the same close view of a board as a click does, and back out of it" {
  set_time_limit(4m)
  number = each(1, 17, 34)
  tab = open_page()
  tend_and_harvest(tab)
  wait(15s)
  for _ in 0..number { tab.press("k") }
  tab.press("s")
  wait(2s)
  by_keys = tab.bounding_box(css(".tag:nth-of-type({number})"))
  expect 280.0 < by_keys.x < 1250.0 and 400.0 < by_keys.y < 700.0
  tab.press("s")
  expect tab.is_disabled("Zoom out")
  wait(2s)

  click_board(tab, number)
  by_click = tab.bounding_box(css(".tag:nth-of-type({number})"))
  expect (by_click.x - by_keys.x).abs() < 1.0 and (by_click.y - by_keys.y).abs() < 1.0
}

test "the keys zoom the picture and move it, once it has the focus" {
  set_time_limit(4m)
  tab = open_page()
  tend_and_harvest(tab)
  wait(15s)
  tab.press_in(css("canvas"), "+")
  wait(2s)
  expect not tab.is_disabled("Zoom out")
  before = tab.bounding_box(css(".tag:nth-of-type(1)"))
  tab.press("right")
  wait(2s)
  expect 127.0 < before.x - tab.bounding_box(css(".tag:nth-of-type(1)")).x < 129.0
  tab.press("0")
  expect tab.is_disabled("Zoom out")
}
