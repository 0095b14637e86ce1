import test_tabs { css, open_tab }

test "the square is drawn with all its landmarks" with test_tabs {
  expect open_tab("/").count(css(".landmark")) == 28
}
