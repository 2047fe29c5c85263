import test_tabs { css, open_tab, wait }

test "the day starts with a blue sky" with test_tabs {
  tab = open_tab("/")
  wait(100ms)
  sky = tab.color_at(css("canvas"), 1000.0, 90.0)
  expect sky.a == 255 and sky.b > 200 and sky.b > sky.r
}
