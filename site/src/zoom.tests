import test_tabs { BrowserTab, css, wait }
import ./rules/tree { Tree }
import ./visitor {
  Device, board_above, click_at, figures, look_closely, open_page, tag_box, usual_harvest,
}

with test_tabs

// How far the picture moves when it's dragged 20 pixels down and to the right.
fn distance_dragged(tab: BrowserTab) -> F64 {
  before = tag_box(tab, 1)
  tab.point_at(css("canvas"), 380.0, 320.0)
  tab.pointer_down()
  tab.point_at(css("canvas"), 400.0, 340.0)
  tab.pointer_up()
  wait(250ms)
  after = tag_box(tab, 1)
  max((after.x - before.x).abs(), (after.y - before.y).abs())
}

test "the close view of the last board in a row doesn't jump when it's dragged" {
  set_time_limit(4m)
  tab = usual_harvest()
  click_at(tab, board_above(tag_box(tab, 17)))
  wait(2s)
  expect 19.0 < distance_dragged(tab) < 21.0
}

test "a drag moves the picture no further than the pointer, after any close view or new window" {
  set_time_limit(8m)
  tab = usual_harvest(on: Device { width: 1280, height: 800 })
  for number in [1, 9, 17, 18, 26, 34] {
    click_at(tab, board_above(tag_box(tab, number)))
    wait(2s)
    tab.resize(820, 560)
    wait(2s)
    expect distance_dragged(tab) < 21.0
    tab.resize(1280, 800)
    tab.click("Show all")
    wait(2s)

    click_at(tab, board_above(tag_box(tab, number)))
    wait(2s)
    expect distance_dragged(tab) < 21.0
    tab.click("Show all")
    wait(2s)
  }
}

test "the keys give the same close view of a board as a click does, and back out of it" {
  set_time_limit(4m)
  number = each(1, 17, 34)
  tab = usual_harvest()
  look_closely(tab, number)
  wait(2s)
  by_keys = tag_box(tab, number)
  expect 280.0 < by_keys.x < 1250.0 and 400.0 < by_keys.y < 700.0
  tab.press("s")
  expect tab.is_disabled("Zoom out")
  wait(2s)

  click_at(tab, board_above(tag_box(tab, number)))
  wait(2s)
  by_click = tag_box(tab, number)
  expect (by_click.x - by_keys.x).abs() < 1.0 and (by_click.y - by_keys.y).abs() < 1.0
}

test "the keys zoom the picture and move it, once it has the focus" {
  set_time_limit(4m)
  tab = usual_harvest()
  tab.press_in(css("canvas"), "+")
  wait(2s)
  expect not tab.is_disabled("Zoom out")
  before = tag_box(tab, 1)
  tab.press("right")
  wait(2s)
  expect 127.0 < before.x - tag_box(tab, 1).x < 129.0
  tab.press("0")
  expect tab.is_disabled("Zoom out")
}

test "the zoom buttons and the wheel close in, a drag doesn't prune, and a harvest backs out" {
  set_time_limit(8m)
  tab = open_page()
  expect tab.is_disabled("Zoom out")
  tab.click("Zoom in")
  tab.click("Show all")
  expect tab.is_disabled("Zoom out")
  tab.scroll_by(css("canvas"), 0.0, -30.0)
  expect not tab.is_disabled("Zoom out")
  tab.click("Show all")

  tab.point_at(css("canvas"), 600.0, 300.0)
  tab.pointer_down()
  tab.point_at(css("canvas"), 720.0, 510.0)
  tab.pointer_up()
  expect figures(tab)[0] == "425"
  click_at(tab, (720.0, 510.0))
  expect figures(tab)[0] == "{425 - Tree.wild(1, 6).limbs[0].leaves}"

  tab.click("Zoom in")
  tab.click("Harvest")
  expect tab.is_disabled("Zoom out")
}
