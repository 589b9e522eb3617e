import test_tabs { css, open_tab }
import ../helpers/page { case_orders, click_department, set_gap }

with test_tabs

test "an entry opens the orders behind it, and Back returns to that entry" {
  tab = open_tab("/")
  tab.click(css("#run-1283"))
  expect tab.texts(css(".verdict")) == [
    "2 orders each stayed within the Council’s limit, but add up to €22,972.02 before tax. They passed the limit of €12,500 on 24 Jul 2025.",
  ]
  expect case_orders(tab) == [1283, 1291]
  expect tab.texts(css(".net b")) == ["€11,320.00", "€11,652.02"]
  expect tab.texts(css(".net small")) == ["€13,470.80 gross", "€13,865.90 gross"]
  expect tab.texts(css(".judgment small")) == ["€1,180.00 under", "€847.98 under"]

  tab.click("Back")
  expect case_orders(tab).is_empty() and tab.is_focused(css("#run-1283"))
}

test "a case file says where its priority comes from" {
  tab = open_tab("/")
  tab.click(css("#run-1969"))
  expect tab.texts(css(".evidence")) == [
    "5 of 6 just under a limit",
    "Passes the Council’s limit",
    "6 orders in 21 days",
    "5 of 6 from one buyer",
  ]
  expect tab.texts(css(".points")) == ["33 / 40", "30 / 30", "11 / 15", "12 / 15"]
}

test "a case file also shows a lower limit that the orders stay just under" {
  tab = open_tab("/")
  tab.click(css("#run-1969"))
  expect tab.has_text(css(".verdict"), "6 of the orders get past the Treasurer’s €7,500")
  expect tab.texts(css(".judgment span"))[1] == "€7,500"
  expect tab.texts(css(".judgment small"))[1] == "€87.89 under"
}

test "a case file gives the day that the limit was passed, though the run went on" {
  tab = open_tab("/")
  tab.click(css("#run-1969"))
  expect tab.texts(css(".case-file hgroup p")) == ["Play equipment · 25 Sep 2026 to 15 Oct 2026"]
  expect tab.has_text(css(".verdict"), "They passed the limit of €25,000 on 7 Oct 2026.")
}

// Its orders were placed on 25, 26 and 27 May and on 2 June, and the limits fell on 1 June.
test "a run that crosses a change of limits is shown with the limit of each day" {
  tab = open_tab("/")
  expect tab.texts(css("#run-1766 .finding")) == ["4 orders in 9 days pass the Treasurer’s €7,500"]

  tab.click(css("#run-1766"))
  expect tab.texts(css(".verdict")) == [
    "4 orders each stayed within the Treasurer’s limit, but add up to €12,828.77 before tax. They passed the limit of €7,500 on 2 Jun 2026. 3 of the orders get past the Department head’s €2,500 in the same way.",
  ]
  expect tab.texts(css(".judgment span")) == ["€2,500", "€2,500", "€2,500", "€7,500"]
  expect tab.texts(css(".judgment small"))
    == ["€30.13 under", "€4.77 under", "€24.26 under", "€2,112.07 under"]
  expect tab.texts(css(".explanations dt")).has("The limit moved")
}

test "a lowered limit counts the orders that were placed before it, and the case file says so" {
  tab = open_tab("/")
  tab.type("Town", "Tannwedel")
  tab.click(css("#run-1665"))
  expect tab.texts(css("#place"))[0].starts_with("Run 5 of ")
  expect tab.texts(css("#run-1665 .total")) == ["€8,401.89"]
  expect tab.has_text(css("#run-1665 .finding"), "pass the Treasurer’s €7,500")
  expect tab.texts(css(".explanations dt")).has("The limit moved")
}

test "the staircase steps with a limit that changes during the run" {
  tab = open_tab("/")
  tab.click(css("#run-1766"))
  expect tab.texts(css(".staircase .limit")) == ["Limit €10,000", "Limit €7,500"]

  chart = tab.bounding_box(css(".staircase svg"))
  heights = tab.bounding_boxes(css(".staircase rect")).map(step => chart.y + chart.height - step.y)
  expect heights.map(height => (height / heights[3] * 128.29).to_fixed(0))
    == ["25", "50", "74", "128"]
  expect tab.count(css(".staircase .past")) == 1

  lines = tab.bounding_boxes(css(".staircase line"))
    .map(line => chart.y + chart.height - line.y - line.height / 2.0)
  expect lines.map(height => (height / heights[3] * 128.29).to_fixed(0))
    == ["100", "100", "100", "75"]
}

test "a case file lists the orders that don't match the filter, and those too large to count" {
  tab = open_tab("/")
  click_department(tab, "Parks")
  tab.click(css("#run-1930"))
  expect case_orders(tab) == [1930, 1937, 1938, 1946]
  expect tab.has_text(css(".verdict"), "add up to €46,505.10 before tax")
  expect tab.has_text(css(".verdict"), "That leaves out 1 larger order")
  expect tab.texts(css(".judgment small"))[1] == "€28,168.86 over"

  set_gap(tab, 0)
  expect case_orders(tab) == [1937, 1938]
    and tab.has_text(css(".verdict"), "related, but aren’t a run")
}

test "a group that's longer than a table's usual page is listed whole" {
  tab = open_tab("/")
  set_gap(tab, 60)
  tab.click(css("#run-1041"))
  expect tab.count(css(".case-file .when")) == 58
}

test "an order under a contract is shown alone, with its contract" {
  tab = open_tab("/")

  // A smaller bead lies over this one's middle.
  bead = css(".bead[data-order='1003']")
  box = tab.bounding_box(bead)
  tab.point_at(bead, box.width - 0.5, box.height / 2.0)
  tab.pointer_down()
  tab.pointer_up()
  expect case_orders(tab) == [1003] and tab.texts(css(".judgment")) == ["Under contract"]
  expect tab.has_text(
    css(".verdict"),
    "under contract RV-02, which runs from 1 Jan 2024 to 31 Dec 2027",
  )
}

test "on a phone the page fits, and a case file opens as a sheet" {
  tab = open_tab("/")
  tab.resize(390, 800)
  expect not tab.overflows_horizontally(css("html"))
  tab.click(css("#run-1283"))
  expect tab.is_visible(css("dialog .case-file")) and case_orders(tab) == [1283, 1291]
  expect not tab.overflows_horizontally(css("dialog .group-table"))
  tab.press("escape")
  expect case_orders(tab).is_empty()
}

test "an entry and its case file give the innocent explanations that fit" {
  tab = open_tab("/")
  expect tab.texts(css("#run-1400 .perhaps"))[0].starts_with("Perhaps: an emergency")
  tab.click(css("#run-1882"))
  expect tab.texts(css(".explanations dt"))
    == ["A contract had just ended", "Separate departments", "Separate sites"]
  expect tab.has_text(css(".explanations"), "RV-03 ran out on 31 Jul 2026.")
  expect tab.has_text(css(".explanations"), "3 departments placed these orders.")
}

test "keys and buttons step through the runs, but not while a note is being typed" {
  tab = open_tab("/")
  tab.press("j")
  tab.press("k")
  expect case_orders(tab) == [1283, 1291] and tab.is_disabled("Previous run")
  tab.click("Next run")
  expect case_orders(tab) == [1111, 1113] and tab.is_visible("Run 2 of 82")
  tab.press_in("Note", "j")
  expect case_orders(tab) == [1111, 1113]
  tab.press("escape")
  expect case_orders(tab).is_empty() and tab.is_focused(css("#run-1111"))
}

test "a run that spans two changes of limits has both in its case file, but one in its entry" {
  set_time_limit(120s)
  tab = open_tab("/")
  set_gap(tab, 60)
  expect tab.texts(css("#run-1041 .perhaps"))[0].split_text("the limit moved").list().size == 2
  tab.click("Download CSV")
  expect not tab.downloads()[0].text().contains("The limit moved / The limit moved")
  tab.click(css("#run-1041"))
  expect tab.count(css(".explanations dt", text: "The limit moved")) == 2
}
