import test_tabs { css, open_tab }

with test_tabs

test "the page opens on an invented town, with a dot for each of its orders" {
  tab = open_tab("/")
  expect tab.has_text(css("#summary"), "Lindenbrück placed 1,108 orders in 2025 and 2026.")
  expect tab.count(css("#scatter .dot")) == 1108
}
