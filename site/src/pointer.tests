import test_tabs { css, wait }
import ./rules/tree { Tree }
import ./visitor { click_at, figures, open_page, open_with_gpu }

with test_tabs

test "a click on a limb that the breeze has moved saws off that limb, and not its neighbor" {
  tab = open_page()
  tab.type("Year", "36")
  wait(3s)
  click_at(tab, 822, 166)
  grown = Tree.wild(1, 36)
  expect figures(tab)[0] == (grown.leaves() - grown.limbs[21].leaves).with_commas()
}

test "on a phone, a tap on the lens, its rim or its caption saws nothing that's behind them" {
  set_time_limit(8m)
  tab = open_with_gpu()
  tab.set_gpu_drawing(false)
  tab.resize(390, 800)
  tab.type("Year", "30")
  wait(3s)
  for (x, y) in [(325.0, 260.0), (325.0, 275.5), (300.0, 305.0)] {
    tab.point_at(css("main"), x, y)
    tab.pointer_down()
    tab.pointer_up()
    expect figures(tab)[0] == "3,032"
  }

  click_at(tab, 250, 305)
  expect figures(tab)[0] != "3,032"
}
