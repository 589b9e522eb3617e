// The figures in the page tests were worked out apart from this program, from the first town's
// orders.
import test_tabs { css, open_tab, wait }
import ./page_tests/helpers/page { case_orders, click_department, middle }

with test_tabs

test "the page opens on an invented town, with a dot for each of its orders" {
  tab = open_tab("/")
  expect tab.has_text(css("#summary"), "Lindenbrück placed 1,108 orders in 2025 and 2026. 82 runs")
  expect tab.count(css("#scatter .dot")) == 1108
  expect ["contracted", "head", "treasurer", "council"].map(
    kind => tab.count(css("#scatter .dot.{kind}"))
  ) == [391, 36, 147, 117]
  expect tab.texts(css("#scatter .limit-label.treasurer")) == ["€4,000", "€10,000", "€7,500"]
}

test "the histograms count the orders on each side of each limit, apart from those under contract" {
  tab = open_tab("/")
  expect tab.texts(css(".sides > *")) == [
    "40 just under", "14 just over", "56 just under", "13 just over", "12 just under",
    "4 just over",
  ]
  expect tab.texts(css(".strength")) == ["Strong bunching", "Strong bunching", "Possible bunching"]

  bars = tab.bounding_boxes(css(".histogram.treasurer .bar"))
  expect bars.map(bar => (bar.height / bars[9].height * 38.0).to_fixed(0)).join(" ")
    == "30 23 10 16 12 15 14 15 18 38 8 5 2 9 3 4 4 5 2 4"
}

test "a click on a department narrows the charts, and a second click undoes that" {
  tab = open_tab("/")
  expect tab.texts(css(".departments small")).join(", ")
    == "82 runs, 14 runs, 20 runs, 45 runs, 10 runs, 23 runs, 6 runs, 20 runs"

  click_department(tab, "Parks")
  expect tab.count(css("#scatter .dot:not(.faded)")) == 129
  expect tab.texts(css(".histogram.treasurer .sides > *")) == ["0 just under", "3 just over"]
  expect tab.count(css(".strength", text: "No clear bunching")) == 3

  click_department(tab, "Parks")
  expect tab.count(css("#scatter .dot:not(.faded)")) == 1108
}

test "an order that's found in the table reveals its whole group" {
  tab = open_tab("/")
  tab.click("Orders")
  tab.type(css("input[type=search]"), "kessler 1733")
  wait(1s)
  expect tab.texts(css("#order-book td")) == [
    "1733", "4 May 2026", "Kessler Tiefbau", "Road repairs", "Public works", "€17,797.35",
    "Treasurer",
  ]
  tab.click("Show order 1733")
  expect case_orders(tab) == [1718, 1728, 1733, 1738]
}

test "the town's limits and contracts are listed" {
  tab = open_tab("/")
  tab.click("Limits and contracts")
  expect tab.texts(css("#limits td")).chunks(4).map(row => row.join(" ")) == [
    "1 Jan 2025 to 31 Aug 2025 €1,000.00 €4,000.00 €12,500.00",
    "1 Sep 2025 to 31 May 2026 €2,500.00 €10,000.00 €35,000.00",
    "1 Jun 2026 to 31 Dec 2026 €2,000.00 €7,500.00 €25,000.00",
  ]
  expect tab.texts(css("#contracts td:last-child")) == ["116", "115", "90", "70"]
}

test "the help opens and closes" {
  tab = open_tab("/")
  tab.click("How it works")
  expect tab.is_visible(css("dialog.help"))
  expect tab.has_text(css("dialog.help"), "at least twice as many as those just over")
  tab.click("Close")
  expect not tab.is_visible(css("dialog.help"))
}

test "clicking and typing at random breaks nothing" {
  set_time_limit(240s)
  open_tab("/").run_random_steps(80)
}

test "the days on which the limits changed are marked in the chart and in each lane" {
  tab = open_tab("/")
  expect tab.count(css(".supplier .change")) == 2 * 17

  // They changed after 243 and 516 of the 730 days.
  for chart in ["#scatter", "[aria-label='Orders to Kessler Tiefbau over time']"] {
    box = tab.bounding_box(css(chart))
    days = tab.bounding_boxes(css("{chart} .change"))
      .map(line => ((middle(line).0 - box.x) / box.width * 730.0).to_fixed(0))
    expect days == ["243", "516"]
  }
}

test "a limit's line is drawn at its amount, over the days that it was in force" {
  tab = open_tab("/")
  chart = tab.bounding_box(css("#scatter"))

  // The treasurer's limit was €10,000 for 273 days, after the first 243.
  line = tab.bounding_boxes(css("#scatter line.treasurer"))[1]
  expect (line.y + line.height / 2.0 - chart.y - chart.height / 3.0).abs() < 0.5
  expect (line.x - chart.x - chart.width * 243.0 / 730.0).abs() < 1.0
  expect (line.x + line.width - chart.x - chart.width * 516.0 / 730.0).abs() < 1.0
}
