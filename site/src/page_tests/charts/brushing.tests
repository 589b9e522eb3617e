import test_tabs { BrowserTab, css, open_blank_tab, open_tab }
import ../helpers/page { point_at_bar, set_gap }

with test_tabs

fn matching(tab: BrowserTab) -> Text {
  tab.texts(css("#matching"))[0].replace(" of 1,108 orders", "")
}

test "dragging across bars brushes them, in either direction and past the edge" {
  tab = open_tab("/")
  point_at_bar(tab, 8)
  tab.pointer_down()
  point_at_bar(tab, 9)
  expect matching(tab) == "56"
  point_at_bar(tab, -3)
  tab.pointer_up()
  expect tab.is_visible("Over 50% and up to 95% of the Treasurer’s limit")
  expect tab.count(css("#scatter .brushed")) == 3

  point_at_bar(tab, 15)
  expect tab.is_visible("Over 50% and up to 95% of the Treasurer’s limit")
}

test "a click on a bar brushes it, and another lets it go" {
  tab = open_tab("/")
  point_at_bar(tab, 9)
  tab.pointer_down()
  tab.pointer_up()
  expect tab.is_visible("Over 95% and up to 100% of the Treasurer’s limit")
  tab.pointer_down()
  tab.pointer_up()
  expect matching(tab) == "1,108"
}

test "the buttons under a histogram brush the orders that they count, and the counts stay" {
  tab = open_tab("/")
  counts = tab.texts(css(".sides > *"))
  for count in ["14 just over", "56 just under", "4 just over"] {
    tab.click(count)
    expect matching(tab) == count.cut(' ').0 and tab.texts(css(".sides > *")) == counts
  }

  expect tab.texts(css(".departments small"))[0]
    == tab.count(css(".entry")).with_noun("run", "runs")
}

test "Escape during a drag brings back the earlier brush" {
  tab = open_tab("/")
  tab.click("12 just under")
  point_at_bar(tab, 8)
  tab.pointer_down()
  point_at_bar(tab, 9)
  expect matching(tab) == "56"
  tab.press("escape")
  point_at_bar(tab, 12)
  tab.pointer_up()
  expect matching(tab) == "12"
}

test "dragging on the chart of all orders brushes euros" {
  tab = open_tab("/")
  chart = css("#scatter")
  height = tab.bounding_box(chart).height
  tab.point_at(chart, 200.0, height / 3.0)
  tab.pointer_down()
  tab.point_at(chart, 200.0, height * 2.0 / 3.0)
  tab.pointer_up()
  expect (tab.value("Lowest net amount"), tab.value("Highest net amount"))
    == ("1000.00", "10000.00")
  expect matching(tab) == "677" and tab.count(css("#scatter .dot:not(.faded)")) == 677
}

test "a finger that scrolls the page over a chart brushes nothing" {
  tab = open_tab("/")
  tab.resize(390, 600)
  tab.finger_down(css("#scatter"), 100.0, 150.0)
  tab.finger_move(css("#scatter"), 100.0, 40.0)
  tab.finger_up()
  expect matching(tab) == "1,108"
}

test "amounts can be typed, and a range that's backward says so" {
  tab = open_tab("/")
  tab.type("Lowest net amount", "20000")
  tab.press("enter")
  expect matching(tab) == "37"
  tab.type("Highest net amount", "500")
  tab.press("enter")
  expect matching(tab) == "0" and tab.is_visible("Put the lower amount first.")
  tab.type("Highest net amount", "")
  tab.press("enter")
  expect matching(tab) == "37"
  tab.click("Clear filters")
  expect matching(tab) == "1,108" and tab.value("Lowest net amount") == ""
}

test "the days between related orders decide how many runs there are" {
  tab = open_tab("/")
  set_gap(tab, 0)
  expect tab.texts(css("#summary strong")) == ["12 runs of small orders"]
  set_gap(tab, 14)
  expect tab.texts(css("#summary strong")) == ["95 runs of small orders"]
}

test "an amount takes effect key by key, without disturbing what's being typed" {
  tab = open_tab("/")
  tab.focus("Lowest net amount")
  for character in "20000.5".chars { tab.press("{character}") }
  expect tab.value("Lowest net amount") == "20000.5" and matching(tab) == "37"
}

test "an amount that can't be one filters nothing" {
  tab = open_tab("/")
  for mistake in ["abc", "-5", "1.234,5,6"] {
    tab.type("Highest net amount", mistake)
    expect matching(tab) == "1,108"
  }
}

test "an amount may be typed with a comma, as the page writes it" {
  tab = open_tab("/")
  tab.focus("Lowest net amount")
  for character in "20,000".chars { tab.press("{character}") }
  expect matching(tab) == "37"
}

test "a German browser takes a lowest amount with thousands marks" {
  tab = open_blank_tab()
  tab.set_language("de-DE")
  tab.visit("/")
  for amount in ["20.000", "20.000,00", "20,000.00"] {
    tab.type("Lowest net amount", amount)
    expect matching(tab) == "37"
  }
}
