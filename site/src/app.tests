import test_tabs { css, open_tab, wait }

test "the gorge is painted in the middle of the canvas" with test_tabs {
  tab = open_tab("/")
  tab.resize(1000, 700)
  wait(100ms)
  expect tab.color_at(css("canvas"), 500.0, 350.0).a == 255
  expect tab.color_at(css("canvas"), 2.0, 2.0).a == 0
}
