import test_tabs { css, open_tab, wait }

with test_tabs

test "the sky follows the chosen hour" {
  tab = open_tab("/")
  tab.type("Hour", "12")
  wait(1s)
  expect tab.color_at(css("canvas"), 5.0, 5.0).b > 180
  tab.type("Hour", "0")
  wait(1s)
  expect tab.color_at(css("canvas"), 5.0, 5.0).b < 60
}
