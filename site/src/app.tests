import test_tabs { css, open_blank_tab, open_tab, wait }

with test_tabs

test "cables are drawn" {
  set_time_limit(5m)
  tab = open_blank_tab()
  tab.add_gpu()
  tab.resize(820, 600)
  tab.visit("/")
  wait(50ms)

  // At this size the scale is a half, and the delta's middle junction is at (442, 295).
  expect tab.color_at(css("canvas"), 442.0, 295.0).b > 50
  expect tab.color_at(css("canvas"), 600.0, 330.0).b < 40
}

test "a browser without WebGPU is told so" {
  tab = open_tab("/")
  expect tab.is_visible("This page needs a browser that has WebGPU.")
}
