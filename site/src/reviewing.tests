import test_tabs { css, open_tab }
import ./steps { click_department }

with test_tabs

test "the review list has every run, with the most pressing first" {
  tab = open_tab("/")
  expect tab.count(css(".entry")) == 82
  expect tab.texts(css(".entry .total"))[..4]
    == ["€22,972.02", "€7,718.89", "€40,825.69", "€36,864.44"]
  expect tab.texts(css(".entry .score"))[..3] == ["Priority 97", "Priority 87", "Priority 86"]
  expect tab.texts(css(".entry .what"))[0] == "Road repairs · 21 Jul 2025"
  expect tab.texts(css(".entry .finding"))[0] == "2 orders in 4 days pass the Council’s €12,500"
}

test "a filter shortens the list, and leaves each run its whole total" {
  tab = open_tab("/")
  click_department(tab, "Fire brigade")
  expect tab.texts(css(".entry .total"))
    == ["€12,539.90", "€4,503.03", "€9,506.54", "€8,592.69", "€2,047.54", "€2,770.43"]
  tab.click("0 just under")
  expect tab.is_visible("No run has an order that matches these filters.")
}
