import test_tabs { css, open_tab }

test "the head follows the pointer" with test_tabs {
  tab = open_tab("/")
  tab.point_at(css("canvas"), 20.0, 300.0)
  expect tab.name_of(css("canvas")) == "A hummingbird in pose 1"
}
