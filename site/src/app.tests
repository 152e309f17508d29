import test_tabs { css, open_tab }

with test_tabs

test "the page opens on Monday's window" {
  tab = open_tab("/")
  expect tab.name_of(css("#room")) == "A shape bounces in a window that's 66 by 34."
}
