import test_tabs { css, open_tab }

test "eight dancers are on the floor" with test_tabs {
  expect open_tab("/").count(css(".dancer")) == 8
}
