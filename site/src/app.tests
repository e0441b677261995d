import test_tabs { css, open_tab, wait }

test "the pudding is drawn in the middle of the stage" with test_tabs {
  tab = open_tab("/")
  wait(100ms)
  expect tab.color_at(css("#stage"), 350.0, 280.0).a > 200
  expect tab.color_at(css("#stage"), 5.0, 5.0).a == 0
}
