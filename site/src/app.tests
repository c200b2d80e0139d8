import test_tabs { css, open_tab, wait }

with test_tabs

test "the sky is painted lighter than the water" {
  tab = open_tab("/")
  wait(100ms)
  expect tab.color_at(css("canvas"), 20.0, 20.0).b > tab.color_at(css("canvas"), 20.0, 500.0).b + 50
}
