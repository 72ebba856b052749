import test_tabs { css, open_tab, wait }

with test_tabs

test "the ice is painted when the page opens" {
  tab = open_tab("/")
  wait(100ms)
  expect tab.color_at(css("canvas:first-child"), 5.0, 5.0).a == 255
}
