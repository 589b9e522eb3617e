// Your town with as many orders as it can hold.
import csv
import test_tabs { BrowserTab, css }
import ../../loading/cases { limits_file, many_rows, orders_file }
import ../helpers/page { cents_in, click_department, run_totals }
import ../helpers/your_town {
  add_orders, answer, ask_to_remove, load, open_own_town, open_with_limits, question,
}

with test_tabs

fn open_with_orders(rows: [Text]) -> BrowserTab {
  tab = open_own_town()
  _ = load(tab, "limits", limits_file)
  expect add_orders(tab, rows).starts_with("was loaded")
  tab
}

fn turn_to(tab: BrowserTab, list: Str, page: Int) {
  tab.click(css("nav[aria-label='{list}'] button", text: "{page}"))
}

test "10,000 orders are kept through a reload, and the town takes no more" {
  set_time_limit(300s)
  tab = open_with_orders(many_rows(10_000))
  tab.reload()
  expect tab.has_text(css("#summary"), "10,000 orders in 2025 and 2026. 822 runs")
  expect tab.texts(css(".orders .holding"))
    == ["10,000 orders, from 500 suppliers in 25 departments"]

  var totals = run_totals(tab, "this-month")
  for page in 1..=5 {
    turn_to(tab, "Waiting", page)
    totals += run_totals(tab, "waiting")
  }

  expect totals.size == 822 and totals.sum(cents_in) == 92_932_200
  expect add_orders(tab, many_rows(10_000)) == "was loaded. 0 added, 0 corrected, 10,000 unchanged."
  expect add_orders(tab, many_rows(10_001)[10_000..]).starts_with("was refused")
  expect tab.texts(css("#refused .reasons"))
    == ["It would take the town to 10,001 orders, past 10,000."]
}

test "a full town has room again once orders are removed, and can be emptied at once" {
  set_time_limit(300s)
  tab = open_own_town()
  _ = load(tab, "limits", limits_file.replace("01.07.2026;2.000;7.500;25.000\n", ""))
  _ = add_orders(tab, many_rows(10_000))
  expect tab.has_text(css("#summary"), "10,000 orders in 2025 and 2026. 1,098 runs")
  turn_to(tab, "Waiting", 6)

  thirds = List.filled_by(3333, at => "\n{3 * (at + 1)}").join("")
  expect ask_to_remove(tab, "Order{thirds}") == question("3,333 orders", "€1,161,771.00")
  expect answer(tab, "Remove") == "3,333 orders removed, 0 numbers passed over."
  expect tab.has_text(css("#summary"), "6,667 orders in 2025 and 2026. 366 runs")
  var totals = run_totals(tab)
  turn_to(tab, "Waiting", 1)
  totals += run_totals(tab, "waiting")
  expect totals.size == 366 and totals.sum(cents_in) == 41_545_800

  expect add_orders(tab, many_rows(10_001)[10_000..])
    == "was loaded. 1 added, 0 corrected, 0 unchanged."
  _ = ask_to_remove(tab, orders_file(many_rows(10_001)))
  expect answer(tab, "Remove") == "6,668 orders removed, 3,333 numbers passed over."
}

// Each supplier has a run that's smaller than the one before.
fn paired_rows(suppliers: Int) -> List<Text> {
  List.filled_by(2 * suppliers, at => "{at};02.02.2026;S{at / 2};P;D{at % 2};B;{1000 - at}")
}

test "the timelines come in pages, and turn to the selected order's supplier" {
  set_time_limit(120s)
  tab = open_with_orders(paired_rows(45))
  expect tab.texts(css(".supplier strong")) == List.filled_by(20, at => "S{at}")
  turn_to(tab, "Suppliers", 3)
  expect tab.texts(css(".supplier strong")) == ["S40", "S41", "S42", "S43", "S44"]
  click_department(tab, "D1")
  expect tab.texts(css(".supplier strong"))[0] == "S0"

  tab.click(css("#run-50"))
  expect tab.texts(css(".supplier strong"))[0] == "S20" and tab.count(css(".bead.revealed")) == 2
}

test "the timelines can be turned away from a selected order, and turn back for the next" {
  set_time_limit(120s)
  tab = open_with_limits()
  pairs = List.filled_by(42, at => "{at + 1};02.02.2026;S{at / 2 + 1};P;D;B;{899 - at / 2}")
  _ = add_orders(tab, pairs + ["43;01.12.2026;S21;P;D;B;50"])
  expect tab.texts(css(".supplier strong"))[0] == "S1"
  tab.click(css("#run-41"))
  expect tab.texts(css(".supplier strong")) == ["S21"]
  turn_to(tab, "Suppliers", 1)
  expect tab.texts(css(".supplier strong"))[0] == "S1"

  // It's in the same lane as the order that's selected now.
  tab.click(css(".dot[data-order='43']"))
  expect tab.texts(css(".supplier strong")) == ["S21"]
}

test "a group of thousands of the largest amounts is one entry, with every order in the download" {
  set_time_limit(300s)
  tab = open_own_town()
  _ = load(tab, "limits", "From;Department head;Treasurer;Council\n2000-01-01;1;2;999999999,99")
  rows = List.filled_by(2000, at => "{999_999_998_000 + at};02.02.2026;S;P;D;B;999.999.999,99")
  _ = add_orders(tab, rows)
  expect run_totals(tab) == ["€1,999,999,999,980.00"]
  tab.click("Download CSV")
  expect csv.rows(tab.downloads()[0].text(), ';').size == 2001

  tab.click(css(".entry"))
  expect tab.count(css(".bead.revealed")) == 2000
  tab.scroll_by(css(".group-table"), 0.0, 1_000_000.0)
  expect tab.is_visible("No. 999999999999")
}

test "long names, 25 departments and a long group fit a phone and a desk" {
  set_time_limit(300s)
  name = "Donaudampfschifffahrtselektrizitätenhauptbetriebswerk"
  tab = open_with_orders(
    List.filled_by(
      250,
      at => "{4_500_000_000 + at};02.02.2026;{name};{name};{name} {at % 25};{name};900",
    )
  )
  tab.resize(each(390, 1280), 800)
  for detail in ["Orders", "Limits and contracts", "Supplier timelines"] {
    tab.click(detail)
    expect not tab.overflows_horizontally(css("html"))
  }

  expect not tab.overflows_horizontally(css("#review"))
  expect not tab.overflows_horizontally(css(".departments button:last-child"))
  tab.click(css(".entry"))
  expect not tab.overflows_horizontally(css("#case"))
  expect not tab.overflows_horizontally(css(".group-table"))
}

test "more contracts or limits than fit on a page can all be reached" {
  set_time_limit(120s)
  tab = open_with_orders(["1;01.01.2026;S;P;D;B;1"])
  days = List.filled_by(30, at => "{(at + 1).zero_pad(2)}.01.2026")
  limits = days.map(day => "\n{day};1;2;3").join("")
  contracts = days.map(day => "\nRV {day};S;P;{day};{day}").join("")
  _ = load(tab, "limits", "From;Department head;Treasurer;Council{limits}")
  _ = load(tab, "contracts", "Contract;Supplier;Purpose;From;To{contracts}")

  tab.click("Limits and contracts")
  for id in ["limits", "contracts"] { tab.click(css("#{id} + * nav button", text: "2")) }
  expect tab.texts(css("#limits td:first-child")).last() == "30 Jan 2026 to 31 Jan 2026"
  expect tab.texts(css("#contracts td:first-child")).last() == "RV 30.01.2026"
}

test "the review list turns to the open run's page, and to the first for a new filter" {
  set_time_limit(120s)
  tab = open_with_orders(paired_rows(210))
  tab.click(css("#run-406"))
  tab.click("Next run")
  tab.click("Back")
  expect tab.is_focused(css("#run-408")) and tab.count(css("#waiting .entry")) == 6
  click_department(tab, "D1")
  expect tab.count(css("#waiting .entry")) == 200
}
