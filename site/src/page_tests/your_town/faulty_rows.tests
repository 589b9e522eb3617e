// A row that might be misread refuses its file.
import test_tabs { css }
import ../../loading/cases { contracts_file, five_orders, plain_limits }
import ../helpers/page { decide, run_totals }
import ../helpers/your_town {
  add_orders, answer, ask_to_remove, faults, load, open_five_orders, open_with_limits, order_count,
  refused,
}

with test_tabs

test "a new year's orders can't take last year's numbers, until those are removed" {
  set_time_limit(120s)
  tab = open_five_orders()
  new_year: List<Text> = [
    "1;04.01.2027;Kunz;Papier;Bauamt;A. Kern;50",
    "2;05.01.2027;Roth;Toner;Bauamt;A. Kern;70",
    "6;06.01.2027;Roth;Papier;Bauamt;A. Kern;20",
  ]
  expect add_orders(tab, new_year) == refused
  expect faults(tab) == [
    "Row 2: Order 1 is already an order of 2 Mar 2026 to Müller Bau. Use another number, or remove that order first.",
    "Row 3: Order 2 is already an order of 8 Mar 2026 to Müller Bau. Use another number, or remove that order first.",
  ]
  expect order_count(tab) == 5 and run_totals(tab) == ["€1,900.01"]

  expect add_orders(tab, [
    "1;03.03.2026;MÜLLER BAU;Dach;Bauamt;A. Kern;600",
    "5;15.11.2024;Roth;Brücke;Tiefbau;B. Lang;250.000",
  ]) == "was loaded. 0 added, 2 corrected, 0 unchanged."

  _ = ask_to_remove(tab, "Order\n1\n2")
  _ = answer(tab, "Remove")
  expect add_orders(tab, new_year) == "was loaded. 3 added, 0 corrected, 0 unchanged."
}

test "a row has every objection to it, each with its own form of date" {
  set_time_limit(120s)
  tab = open_five_orders()
  decide(tab, 1, "Referred to audit")
  expect add_orders(tab, ["1;31.12.2023;Kunz;Papier;Bauamt;A. Kern;50"]) == refused
  expect faults(tab) == [
    "Row 2: No limit is in force on 2023-12-31. Order 1 is already an order of 2 Mar 2026 to Müller Bau. Use another number, or remove that order first. Order 1 is in the record of decisions, so it can’t be corrected.",
  ]
}

test "two loads can change an order's date and then its supplier, but one can't change both back" {
  set_time_limit(120s)
  tab = open_five_orders()
  next_day = five_orders[4].replace("15.11.", "16.11.")
  for row in [next_day, next_day.replace("Lenz", "Roth")] {
    expect add_orders(tab, [row]) == "was loaded. 0 added, 1 corrected, 0 unchanged."
  }

  expect add_orders(tab, [five_orders[4]]) == refused
  expect faults(tab) == [
    "Row 2: Order 5 is already an order of 16 Nov 2024 to Roth. Use another number, or remove that order first.",
  ]
}

// Each goes to a supplier of its own.
fn orders_of(nets: [Text]) -> List<Text> {
  List.filled_by(nets.size, at => "{at + 1};02.03.2026;S{at};Dach;Bauamt;A. Kern;{nets[at]}")
}

test "an amount that may have three decimals is refused, though it can still be typed" {
  set_time_limit(120s)
  tab = open_with_limits()
  expect add_orders(tab, orders_of([
    "840,336", "4201,681", "0,500", "0.500", "4201.681", "12,50 €", "840,34", "1.200",
  ])) == refused
  expect faults(tab).map(fault => Text(fault.cut(':').0)) == List.filled_by(6, at => "Row {at + 2}")
  expect faults(tab)
    .all(fault => fault.ends_with("1.234,56, with at most two decimals and no € sign."))
  expect load(tab, "limits", plain_limits.replace("1.000", "1,000")) == refused

  _ = add_orders(tab, orders_of(["840,34", "1.200", "999.000", "1,234.50", "1,000,000"]))
  tab.click("Orders")
  expect tab.texts(css("#order-book td:nth-child(6)"))
    == ["€840.34", "€1,200.00", "€999,000.00", "€1,234.50", "€1,000,000.00"]
  tab.type("Lowest net amount", "20,000")
  expect tab.texts(css("#matching")) == ["2 of 5 orders"]
}

test "a row with a cell too many is refused in every kind of file, even if that's blank" {
  set_time_limit(120s)
  tab = open_with_limits()
  too_many = "Row 2: It has more cells than the first row. A cell with a semicolon needs quotes."
  file = """
    Order;Date;Net;Supplier;Purpose;Department;Buyer;Site
    1;02.03.2026;600;Lenz; Söhne;Dach;Bauamt;A. Kern;
    2;03.03.2026;600;"Lenz; Söhne";Dach;Bauamt;A. Kern;
    ;;;;;;;;;;
    """
  expect load(tab, "orders", file) == refused and faults(tab) == [too_many]
  expect load(tab, "orders", file.replace(";Lenz; Söhne;", `;"Lenz; Söhne";`))
    == "was loaded. 2 added, 0 corrected, 0 unchanged."
  expect run_totals(tab) == ["€1,200.00"]

  expect load(tab, "limits", "{plain_limits};") == refused and faults(tab) == [too_many]
  expect load(tab, "contracts", "{contracts_file};") == refused and faults(tab) == [too_many]
  expect ask_to_remove(tab, "Order\n2;") == refused and faults(tab) == [too_many]
}
