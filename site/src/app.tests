import test_tabs { css, open_tab }

test "a first visit opens the sample" with test_tabs {
  tab = open_tab("/")
  expect tab.count(css("svg path")) == 25
}
