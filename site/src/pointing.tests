// Marks overlap in both charts, so a click has to agree with what the officer sees.
import test_tabs { BrowserTab, css, open_tab }
import ./steps { click_bead }

with test_tabs

// Orders 1900 and 1901 went to one supplier on one day, for different purposes.
test "a click on a bead opens its own group, and not that of a bead under it" {
  tab = open_tab("/")
  tab.type("Invented town", "Bad Erlenau")
  click_bead(tab, 1901)
  expect tab.texts(css(".picked small")) == ["No. 1901"]
}
