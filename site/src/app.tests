import test_tabs { css, open_tab }

test "the room is painted" with test_tabs {
  expect open_tab("/").color_at(css("canvas"), 450.0, 400.0).a == 255
}
