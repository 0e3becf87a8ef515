import test_tabs { css, open_tab }

test "the kingdom and its spires are drawn" with test_tabs {
  tab = open_tab("/")
  expect tab.count(css(".hanger")) == 7 and tab.count(css(".plot")) == 11
}
