// A row that might be misread refuses its file.
import test_tabs { BrowserTab, css }
import ./loading/cases { orders_file }
import ./steps { answer, ask_to_remove, faults, load, open_five_orders, order_count, refused }

with test_tabs

fn add(tab: BrowserTab, rows: [Text]) -> Text { load(tab, "orders", orders_file(rows)) }

fn run_totals(tab: BrowserTab) -> List<Text> { tab.texts(css(".entry .total")) }

test "a new year's orders can't take last year's numbers, until those are removed" {
  set_time_limit(120s)
  tab = open_five_orders()
  new_year: List<Text> = [
    "1;04.01.2027;Kunz;Papier;Bauamt;A. Kern;50",
    "2;05.01.2027;Roth;Toner;Bauamt;A. Kern;70",
    "6;06.01.2027;Roth;Papier;Bauamt;A. Kern;20",
  ]
  expect add(tab, new_year) == refused
  expect faults(tab) == [
    "Row 2: Order 1 is already an order of 2 Mar 2026 to Müller Bau. Use another number, or remove that order first.",
    "Row 3: Order 2 is already an order of 8 Mar 2026 to Müller Bau. Use another number, or remove that order first.",
  ]
  expect order_count(tab) == 5 and run_totals(tab) == ["€1,900.01"]

  expect add(tab, [
    "1;03.03.2026;MÜLLER BAU;Dach;Bauamt;A. Kern;600",
    "5;15.11.2024;Roth;Brücke;Tiefbau;B. Lang;250.000",
  ]) == "was loaded. 0 added, 2 corrected, 0 unchanged."

  _ = ask_to_remove(tab, "Order\n1\n2")
  _ = answer(tab, "Remove")
  expect add(tab, new_year) == "was loaded. 3 added, 0 corrected, 0 unchanged."
}
