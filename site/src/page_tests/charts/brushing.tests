import test_tabs { BrowserTab, css, open_tab }
import ../helpers/page { point_at_bar, set_gap }

with test_tabs

fn matching(tab: BrowserTab) -> Text {
  tab.texts(css("#matching"))[0].replace(" of 1,108 orders", "")
}

test "dragging across bars brushes them, in either direction and past the edge" {
  tab = open_tab("/")
  point_at_bar(tab, 8)
  tab.pointer_down()
  point_at_bar(tab, 9)
  expect matching(tab) == "56"
  point_at_bar(tab, -3)
  tab.pointer_up()
  expect tab.is_visible("Over 50% and up to 95% of the Treasurer’s limit")
  expect tab.count(css("#scatter .brushed")) == 3

  point_at_bar(tab, 15)
  expect tab.is_visible("Over 50% and up to 95% of the Treasurer’s limit")
}

test "a click on a bar brushes it, and another lets it go" {
  tab = open_tab("/")
  point_at_bar(tab, 9)
  tab.pointer_down()
  tab.pointer_up()
  expect tab.is_visible("Over 95% and up to 100% of the Treasurer’s limit")
  tab.pointer_down()
  tab.pointer_up()
  expect matching(tab) == "1,108"
}

test "the buttons under a histogram brush the orders that they count, and the counts stay" {
  tab = open_tab("/")
  counts = tab.texts(css(".sides > *"))
  for count in ["14 just over", "56 just under", "4 just over"] {
    tab.click(count)
    expect matching(tab) == count.cut(' ').0 and tab.texts(css(".sides > *")) == counts
  }

  expect tab.texts(css(".departments small"))[0]
    == tab.count(css(".entry")).with_noun("run", "runs")
}

test "Escape during a drag brings back the earlier brush" {
  tab = open_tab("/")
  tab.click("12 just under")
  point_at_bar(tab, 8)
  tab.pointer_down()
  point_at_bar(tab, 9)
  expect matching(tab) == "56"
  tab.press("escape")
  point_at_bar(tab, 12)
  tab.pointer_up()
  expect matching(tab) == "12"
}

test "dragging on the chart of all orders brushes euros" {
  tab = open_tab("/")
  chart = css("#scatter")
  height = tab.bounding_box(chart).height
  tab.point_at(chart, 200.0, height / 3.0)
  tab.pointer_down()
  tab.point_at(chart, 200.0, height * 2.0 / 3.0)
  tab.pointer_up()
  expect (tab.value("Lowest net amount"), tab.value("Highest net amount"))
    == ("1000.00", "10000.00")
  expect matching(tab) == "677" and tab.count(css("#scatter .dot:not(.faded)")) == 677
}

test "a finger that scrolls the page over a chart brushes nothing" {
  tab = open_tab("/")
  tab.resize(390, 600)
  tab.finger_down(css("#scatter"), 100.0, 150.0)
  tab.finger_move(css("#scatter"), 100.0, 40.0)
  tab.finger_up()
  expect matching(tab) == "1,108"
}

test "the days between related orders decide how many runs there are" {
  tab = open_tab("/")
  set_gap(tab, 0)
  expect tab.texts(css("#summary strong")) == ["12 runs of small orders"]
  set_gap(tab, 14)
  expect tab.texts(css("#summary strong")) == ["95 runs of small orders"]
}
