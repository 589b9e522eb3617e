// Loading the officer's own town, and reviewing it.
import csv
import test_tabs { BrowserTab, css, open_tab }
import ../../loading/cases {
  contracts_file, five_orders, limits_file, order_40, order_rows, orders_file,
}
import ../helpers/page { case_orders, click_department, decide, open_record, write_note }
import ../helpers/your_town {
  add_orders, faults, load, open_loaded_town, open_own_town, open_with_limits, order_count, refused,
}

with test_tabs

fn run(tab: BrowserTab, id: Int) -> Text {
  tab.texts(css("#run-{id} :is(.total, .finding)")).join(": ")
}

const run_12 = "€5,000.01: 2 orders in 7 days pass the Treasurer’s €5,000"

test "an empty town says what to load, and takes orders once it has limits" {
  set_time_limit(120s)
  tab = open_own_town()
  expect tab.has_text(css("#instructions"), "Load your approval limits first")
  expect add_orders(tab, order_rows) == refused and order_count(tab) == 0
  expect faults(tab).size == 9
    and faults(tab)[..2]
      == ["The limits have to be loaded first.", "Row 2: No limit is in force on 2026-03-03."]

  expect load(tab, "limits", limits_file) == "was loaded. Its limits replace any earlier ones."
  expect add_orders(tab, order_rows) == "was loaded. 8 added, 0 corrected, 0 unchanged."
  expect run(tab, 12) == run_12
  expect run(tab, 20) == "€3,800.00: 4 orders in 4 days pass the Department head’s €1,000"

  _ = load(tab, "contracts", contracts_file)
  for _ in 0..2 {
    expect tab.texts(css(".holding"))
      == ["2 rows of limits", "1 contract", "8 orders, from 4 suppliers in 2 departments"]
    expect tab.has_text(css("#summary"), "Your town placed 8 orders from 2024 to 2027. 1 run ")
    expect tab.count(css(".entry")) == 1 and run(tab, 12) == run_12
    expect tab.texts(css(".departments .name")) == ["Whole town", "Bauamt", "Schulamt"]
    tab.reload()
  }
}

test "a town with no orders shows no limits, and no amount at all" {
  set_time_limit(120s)
  tab = open_with_limits()
  expect not tab.screen().contains("€") and not tab.is_visible("Limits and contracts")
  _ = add_orders(tab, five_orders)
  expect tab.screen().contains("€") and tab.is_visible("Limits and contracts")
}

test "the summary's verb agrees with its number of runs" {
  set_time_limit(120s)
  tab = open_with_limits()
  for (rows, runs) in [
    (five_orders[4..], "0 runs of small orders add"),
    (five_orders[..], "1 run of small orders adds"),
  ] {
    _ = add_orders(tab, rows)
    expect tab.has_text(css("#summary"), ". {runs} up to more than an approval limit.")
  }

  tab.type("Town", "Lindenbrück")
  expect tab.has_text(css("#summary"), "82 runs of small orders add up to")
}

test "the chart covers the town's own dates and amounts" {
  set_time_limit(120s)
  tab = open_loaded_town()
  expect tab.texts(css(".amount-axis span"))
    == ["€10", "€100", "€1,000", "€10,000", "€100,000", "€1,000,000"]
  expect tab.texts(css(".frame .time-axis span")) == ["2025", "Jul", "2026", "Jul"]

  // The axes have the 850 days from 1 November 2024, and five powers of ten.
  for (id, across, down) in [(4_500_000_030, 14.5 / 8.5, 12.04), (31, 847.5 / 8.5, 98.06)] {
    for (name, expected) in [("cx", across), ("cy", down)] {
      found = tab.attribute(css(".dot[data-order='{id}']"), name)?.replace("%", "").to_float()
      expect found is some(percent) and (percent - expected).abs() < 0.01
    }
  }

  tab.click("Limits and contracts")
  expect tab.texts(css("#limits td:first-child"))
    == ["1 Nov 2024 to 30 Jun 2026", "1 Jul 2026 to 28 Feb 2027"]
  expect tab.texts(css("#contracts td"))
    == ["RV-7", "Papier Öztürk", "Büromaterial", "1 Jan 2026 to 30 Jun 2026", "2"]
}

test "orders that come again are unchanged, or are corrected" {
  set_time_limit(120s)
  tab = open_loaded_town()
  in_windows_1252 = orders_file(order_rows.reversed()).chars.list().map(char => u8(Int(char)))
  expect load(tab, "orders", in_windows_1252) == "was loaded. 0 added, 0 corrected, 8 unchanged."
  expect add_orders(tab, ["{order_rows[5]},01"]) == "was loaded. 0 added, 1 corrected, 0 unchanged."
  expect order_count(tab) == 8
  expect run(tab, 22) == "€2,000.01: 2 orders in 2 days pass the Department head’s €2,000"
}

test "a correction replaces the whole order, so one without Site or Urgent clears them" {
  set_time_limit(120s)
  tab = open_with_limits()
  file = """
    Order;Date;Supplier;Purpose;Department;Buyer;Net;Site;Urgent
    1;02.03.2026;Müller Bau;Dach;Bauamt;A. Kern;600;Rathaus;yes
    2;08.03.2026;Müller Bau;Dach;Bauamt;A. Kern;600;Schule;no
    """
  _ = load(tab, "orders", file)
  expect tab.texts(css(".perhaps")) == ["Perhaps: an emergency, separate sites"]
  expect add_orders(tab, five_orders[..1]) == "was loaded. 0 added, 1 corrected, 0 unchanged."
  expect tab.texts(css(".perhaps")) == ["Perhaps: a need that grew"]
}

const order_7 = "7;09.03.2026;Müller Bau;Dach;Bauamt;A. Kern;100,"

test "an order in the record can't be corrected, but can be regrouped" {
  set_time_limit(120s)
  tab = open_loaded_town()
  decide(tab, 12, "Referred to audit")
  expect add_orders(tab, [order_40, "{order_7}00"]) == refused and order_count(tab) == 8
  expect faults(tab) == ["Row 3: Order 7 is in the record of decisions, so it can’t be corrected."]

  expect add_orders(tab, [order_40, "{order_7}01"])
    == "was loaded. 1 added, 0 corrected, 1 unchanged."
  expect tab.texts(css("#this-month #run-12 .total")) == ["€5,300.01"]
  tab.click(css("#run-12"))
  expect case_orders(tab) == [12, 7, 40]
  expect tab.texts(css(".case-file .net")) == ["€4,900.00", "€100.01", "€300.00"]
  expect tab.texts(css(".case-file .who small")) == ["Bauamt", "Bauamt", "Schulamt"]
  tab.click("Back")

  tab.reload()
  open_record(tab)
  expect tab.texts(css(".on-record :is(.net-total, button, .regrouped, .badge)")) == [
    "€5,000.01",
    "12",
    "7",
    "These orders are now grouped differently.",
    "Referred to audit on 1 Mar 2027",
  ]
}

test "a note protects its orders too, until it's cleared" {
  set_time_limit(120s)
  tab = open_loaded_town()
  for (note, answer) in [
    ("Asked", refused),
    ("", "was loaded. 0 added, 1 corrected, 0 unchanged."),
  ] {
    write_note(tab, 12, note)
    expect add_orders(tab, ["{order_7}00"]) == answer
  }
}

test "each faulty row is named with its own reason, and none of the file is loaded" {
  set_time_limit(120s)
  tab = open_loaded_town()
  expect add_orders(tab, [
    "50;02.02.2026;Roth;Farbe;Bauamt;A. Kern;10,00",
    "51;30.02.2026;Roth;Farbe;Bauamt;A. Kern;10,00",
    "52;31.12.2023;Roth;Farbe;Bauamt;A. Kern;10,00",
    "53;02.03.2027;Roth;Farbe;Bauamt;A. Kern;10,00",
    "54;02.02.2026;Roth;Farbe;Bauamt;A. Kern;-10,00",
    "55;02.02.2026; ;Farbe;Bauamt;A. Kern;10,00",
    "50;03.02.2026;Roth;Farbe;Bauamt;A. Kern;10,00",
  ]) == refused
  expect faults(tab) == [
    "Row 3: Date “30.02.2026” isn’t a date such as 31.03.2026 or 2026-03-31.",
    "Row 4: No limit is in force on 2023-12-31.",
    "Row 5: Date 02.03.2027 is after today.",
    "Row 6: Net “-10,00” isn’t an amount above zero and under a billion. Write an amount like 1234,56 or 1.234,56, with at most two decimals and no € sign.",
    "Row 7: Supplier is blank.",
    "Row 8: Order 50 is already in row 2.",
  ]
  expect order_count(tab) == 8
  tab.reload()
  expect order_count(tab) == 8

  expect add_orders(tab, List.filled(21, order_40)) == refused and faults(tab).size == 20
  expect add_orders(tab, List.filled(24, order_40)) == refused
  expect faults(tab)[19..] == ["Row 22: Order 40 is already in row 2.", "And 3 more faulty rows."]
}

test "new limits have to cover every order, and then judge them all" {
  set_time_limit(120s)
  tab = open_loaded_town()
  expect load(tab, "limits", limits_file.lines()[..2].join("\n")) == refused
  expect faults(tab) == ["It would leave 5 orders without a limit in force, from 2024-11-15."]
  expect run(tab, 12) == run_12

  _ = load(tab, "limits", limits_file.replace(";5.000;", ";5.000,01;"))
  expect tab.count(css(".entry")) == 0 and tab.is_visible("Your town has no runs to review.")
}

test "a file that can't be saved is refused, and doesn't come back with the next" {
  set_time_limit(120s)
  tab = open_loaded_town()
  tab.set_storage_full(true)
  expect add_orders(tab, [order_40]) == refused and order_count(tab) == 8
  expect faults(tab)[0].starts_with("It can’t be saved")

  tab.set_storage_full(false)
  expect add_orders(tab, ["{order_7}00"]) == "was loaded. 0 added, 1 corrected, 0 unchanged."
  tab.reload()
  expect order_count(tab) == 8
}

test "a department that the next town doesn't have stops narrowing it" {
  set_time_limit(120s)
  tab = open_loaded_town()
  click_department(tab, "Schulamt")
  expect tab.texts(css("#matching")) == ["4 of 8 orders"]
  tab.type("Town", "Lindenbrück")
  expect tab.texts(css("#matching")) == ["1,108 of 1,108 orders"]
}

test "an invented town's samples give the same review list, with a record of its own" {
  set_time_limit(120s)
  tab = open_tab("/")
  kinds: List<Text> = ["limits", "contracts", "orders"]
  for kind in kinds { tab.click("{kind}.csv") }
  tab.click("Download CSV")

  tab.type("Town", "Your town")
  for at, kind in kinds { _ = load(tab, kind, tab.downloads()[at].body) }
  expect tab.has_text(css("#summary"), "Your town placed 1,108 orders in 2025 and 2026. 82 runs")
  tab.click("Download CSV")
  expect tab.downloads()[4].body == tab.downloads()[3].body

  decide(tab, 1283, "Referred to audit")
  open_record(tab)
  expect tab.count(css(".on-record")) == 1
  tab.type("Town", "Lindenbrück")
  expect tab.is_visible("Lindenbrück has no notes or decisions yet.")
}

test "a blank site isn't a separate one, and no loaded text runs as a formula" {
  set_time_limit(120s)
  tab = open_loaded_town()
  _ = load(
    tab,
    "orders",
    """
      Net;Gross;Order;Date;Supplier;Purpose;Department;Buyer;Site;Urgent
      600;714;61;02.02.2026;=1+1;Farbe;Bauamt;A. Kern;Rathaus;yes
      600;714;60;02.02.2026;=1+1;Farbe;Bauamt;A. Kern;;
      """,
  )
  expect run(tab, 60) == "€1,200.00: 2 orders in 1 day pass the Department head’s €1,000"
  tab.click(css("#run-60"))
  expect tab.texts(css(".explanations dt")) == ["An emergency", "A need that grew"]
  expect tab.texts(css(".case-file .who small")) == ["Bauamt", "Bauamt, Rathaus"]
  tab.click("Referred to audit")
  tab.click("Back")

  tab.click("Download CSV")
  open_record(tab)
  tab.click("Download CSV")
  for at in 0..2 {
    cells = csv.rows(tab.downloads()[at].text(), ';').flat_map(row => row)
    expect cells.has("'=1+1") and cells.all(cell => not cell.starts_with("="))
  }
}
