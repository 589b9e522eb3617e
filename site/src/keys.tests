import test_tabs { css, open_tab }

with test_tabs

test "J goes on to the next run in a narrow window" {
  tab = open_tab("/")
  tab.resize(900, 800)
  tab.press("j")
  tab.press("j")
  expect tab.texts(css("#place")) == ["Run 2 of 82"]
}
