import test_tabs { css, open_tab }

test "the first day's jobs are drawn on white paper" with test_tabs {
  tab = open_tab("/")
  expect tab.color_at(css("canvas"), 2.0, 2.0).b == 255
  expect tab.color_at(css("canvas"), 600.0, 100.0).g < 255
}
