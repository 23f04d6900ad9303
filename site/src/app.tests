import test_tabs { css, open_tab }

with test_tabs

test "the plan has a contour every five meters" {
  expect open_tab("/").count(css(".contour")) == 12
}
