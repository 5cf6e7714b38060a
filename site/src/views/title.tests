import test_tabs { css, open_tab }

with test_tabs

test "the opening credits introduce the cast" {
  tab = open_tab("/")
  expect tab.count(css(".portrait")) == 12
  expect tab.is_visible("Countess Odile") and tab.is_visible("Professional widow")
}
