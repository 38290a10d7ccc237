import test_tabs { css, open_tab, wait }

test "the window looks out on a blue morning" with test_tabs {
  tab = open_tab("/")
  wait(100ms)
  sky = tab.color_at(css("canvas"), 300.0, 250.0)
  expect sky.a == 255 and sky.b > sky.r + 30
}
