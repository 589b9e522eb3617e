import test_tabs { BrowserTab, css, open_tab }
import ../helpers/page { click_bead, click_department, set_gap }

with test_tabs

// How many orders are marked in the timelines, and in the chart of all orders.
fn revealed(tab: BrowserTab) -> (Int, Int) {
  (tab.count(css(".bead.revealed")), tab.count(css("#scatter .revealed")))
}

test "a department or a brush reshapes the timelines" {
  tab = open_tab("/")
  expect tab.count(css(".supplier")) == 17 and tab.count(css(".bead")) == 1108
  expect tab.texts(css(".supplier strong"))[..2] == ["Kessler Tiefbau", "Systemhaus Albrecht"]
  expect tab.texts(css(".supplier small"))[..2] == ["5 runs · €231,838.76", "11 runs · €218,887.99"]

  click_department(tab, "Fire brigade")
  expect tab.texts(css(".supplier small"))
    == ["3 runs · €22,602.26", "3 runs · €17,357.87", "No runs", "No runs"]

  click_department(tab, "Whole town")
  tab.click("12 just under")
  expect tab.count(css(".supplier")) == 5
  expect tab.texts(css(".supplier strong"))[..2] == ["Dachbau Brandt", "Spielgeräte Haas"]

  click_department(tab, "Fire brigade")
  expect tab.is_visible("No orders match these filters.")
}

test "a dot is drawn at its date and amount" {
  tab = open_tab("/")
  chart = tab.bounding_box(css("#scatter"))

  // Order 1937 is for €53,168.86 on 7 September 2026, the 615th of 730 days.
  dot = tab.bounding_box(css(".dot[data-order='1937']"))
  expect (dot.x + dot.width / 2.0 - chart.x - chart.width * 614.5 / 730.0).abs() < 0.5
  expect (dot.y + dot.height / 2.0 - chart.y - chart.height * 0.0914).abs() < 0.5

  tab.click(css(".dot[data-order='1937']"))
  expect revealed(tab) == (4, 4)
}

test "a selected group stays whole under any filter, and follows the grouping" {
  tab = open_tab("/")
  click_bead(tab, 1728)
  expect revealed(tab) == (4, 4)

  click_department(tab, "Culture")
  expect revealed(tab) == (4, 4)

  // Its orders were placed on 27 and 30 April, and on 4 and 5 May.
  set_gap(tab, 3)
  expect revealed(tab) == (2, 2)
}

test "the arrow keys step through a supplier's orders" {
  tab = open_tab("/")
  tab.press_in("Orders to Systemhaus Albrecht over time", "right")
  expect tab.count(css(".bead.revealed[data-order='1002']")) == 1
  tab.press("left")
  expect tab.count(css(".bead.revealed[data-order='1002']")) == 1
  tab.press("right")
  expect tab.count(css(".bead.revealed[data-order='1007']")) == 1 and revealed(tab) == (4, 4)
}

test "an order that's only there for its group is drawn paler" {
  tab = open_tab("/")
  click_department(tab, "Parks")
  expect tab.count(css(".bead[data-order='1930']:not(.faded)")) == 1
  expect tab.count(css(".bead[data-order='1938'].faded")) == 1
}
