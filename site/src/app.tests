import test_tabs { css, open_blank_tab, open_tab, wait }

with test_tabs

test "a browser with no GPU is told so" {
  expect open_tab("/").is_visible("This page needs WebGPU.")
}

test "there's blue sky above green grass" {
  tab = open_blank_tab()
  tab.add_gpu()
  tab.resize(400, 300)
  tab.visit("/")
  wait(50ms)
  (sky, grass) = (tab.color_at(css("canvas"), 237.0, 5.0), tab.color_at(css("canvas"), 10.0, 290.0))
  expect sky.b > sky.g > sky.r
  expect grass.g > grass.r > grass.b
}
