import ./cases { contracts_file, limits_file, many_rows, order_40, order_rows, orders_file, today }
import ./files { read_contracts, read_limits, read_numbers, read_orders }

fn add(edit ledger: Ledger, rows: [Text], recorded: [Int] = []) -> (Int, Int, Int) {
  tally = ledger.load_orders(read_orders(orders_file(rows), today), Set.of(recorded))
  (tally.added, tally.corrected, tally.unchanged)
}

pub fn ledger_with(rows: [Text]) -> Ledger {
  var ledger = Ledger()
  ledger.load_limits(read_limits(limits_file))
  _ = add(edit ledger, rows)
  ledger
}

test "an order needs a limit from its very day" {
  var ledger = Ledger()
  expect add(edit ledger, order_rows) fails Refusal { reasons: [_], faults: [_, _, _, ..] }

  ledger = ledger_with([order_40.replace("16.03.2026", "01.01.2024")])
  expect add(edit ledger, [order_40.replace("16.03.2026", "31.12.2023")]) fails Refusal {
    reasons: [],
    faults: [Fault { number: 2, problems: ["No limit is in force on 2023-12-31."] }],
  }

  ledger.load_limits(read_limits(limits_file))
  expect ledger.load_limits(
    read_limits(limits_file.replace("01.01.2024", "02.01.2024"))
  ) fails Refusal {
    reasons: ["It would leave 1 order without a limit in force, from 2024-01-01."],
    ..,
  }

  expect ledger.load_limits(read_limits(limits_file.lines()[0])) fails Refusal { .. }
}

test "a change to any detail is a correction, unless it's only of capitals or spaces" {
  var ledger = ledger_with([order_40])
  expect add(edit ledger, ["040;2026-03-16;MÜLLER  BAU;dach;SCHULAMT; b. lang;300,00"], [40])
    == (0, 0, 1)
  expect ledger == ledger_with([order_40])

  changed = order_40.replace(each("16", "Bau", "Dach", "Schul", "Lang", "300"), "17")
  expect add(edit ledger, [changed], [40]) fails Refusal { faults: [Fault { number: 2, .. }], .. }
  expect add(edit ledger, [changed], [41]) == (0, 1, 0) and ledger == ledger_with([changed])
}

test "a known number can get another date or another supplier, but not both" {
  var ledger = ledger_with([order_40])
  date = each("16.03.2026", "2026-03-16", "17.03.2026", "16.03.2025")
  supplier = each("Müller Bau", "MÜLLER  BAU", "Müller Bau GmbH")
  rows: List<Text> = ["41;{date};{supplier};P;D;B;1", "040;{date};{supplier};P;D;B;1"]
  if date is "17.03.2026" | "16.03.2025" and supplier == "Müller Bau GmbH" {
    expect add(edit ledger, rows) fails Refusal { faults: [Fault { number: 3, problems: [_] }], .. }
    expect ledger == ledger_with([order_40])
  } else {
    expect add(edit ledger, rows) == (1, 1, 0)
  }
}

test "a name is spelled as in its earliest order, and no later load changes that" {
  var ledger = ledger_with(each(order_rows, order_rows.reversed()))
  expect add(edit ledger, ["1;01.01.2025;müller bau;DACH;BAUAMT;a. kern;5"]) == (1, 0, 0)
  for id in [1, 7, 12] {
    Details { supplier, purpose, department, buyer, .. } = ledger.orders[id]
    expect [supplier, purpose, department, buyer].join("|") == "Müller Bau|Dach|Bauamt|A. Kern"
  }
}

test "limits and contracts replace the earlier ones, unless a row is faulty" {
  var ledger = ledger_with(order_rows)
  ledger.load_contracts(read_contracts(contracts_file))
  ledger.load_contracts(read_contracts(contracts_file.replace("RV-7", "RV-8")))
  ledger.load_limits(read_limits(limits_file.replace("01.07.2026", "02.07.2026")))
  expect ledger.load_contracts(read_contracts("{contracts_file}\nRV-9")) fails Refusal { .. }
  expect ledger.load_limits(read_limits("{limits_file}\n01.01.2025")) fails Refusal { .. }
  expect ledger.contracts.keys() == ["RV-8"] and ledger.limits.keys() == [20_636, 19_723]
}

test "a town holds 10,000 orders and no more" {
  var ledger = ledger_with(many_rows(9999))
  expect add(edit ledger, many_rows(10_001)) fails Refusal {
    reasons: ["It would take the town to 10,001 orders, past 10,000."],
    faults: [],
  }

  expect add(edit ledger, many_rows(10_000)) == (1, 0, 9999)
}

fn numbers(rows: [Text]) -> Numbers { read_numbers("Order\n{rows.join("\n")}") }

// Returns how many orders went, their total in cents, and how many numbers were passed over.
fn remove(edit ledger: Ledger, file: Numbers, recorded: [Int] = []) -> (Int, Int, Int) {
  removal = ledger.plan_removal(file, Set.of(recorded))
  ledger.remove_orders(file, Set.of(recorded), removal)
  (removal.orders.size, removal.total().units, removal.passed_over)
}

test "a removal reads only the numbers, and leaves the other orders as they were" {
  var ledger = ledger_with(order_rows)
  file = read_numbers("Net;ORDER;Net;Date\nx;007;;32.13.1999\n;;\n1; 99 \n;4500000030")
  expect remove(edit ledger, file) == (2, 25_010_001, 1)
  expect ledger == ledger_with(order_rows[..1] + order_rows[2..6] + order_rows[7..])
  expect remove(edit ledger, file) == (0, 0, 3) and remove(edit ledger, numbers([])) == (0, 0, 0)
}

test "a removal names its faulty rows and its orders on the record, in the file's order" {
  var ledger = ledger_with(order_rows)
  rows: List<Text> = ["20", "7", "x7", "020", "21;22", "-23", "1000000000031", "99"]
  expect remove(edit ledger, numbers(rows), [7, 12, 99]) fails Refusal {
    reasons: [],
    faults: [
      Fault {
        number: 3,
        problems: ["Order 7 is in the record of decisions, so it can’t be removed."],
      },
      Fault { number: 4, problems: ["Order “x7” isn’t a whole number of up to 12 digits."] },
      Fault { number: 5, problems: ["Order 020 is already in row 2."] },
      Fault { number: 6, .. },
      Fault { number: 7, .. },
      Fault { number: 8, .. },
    ],
  }

  expect remove(edit ledger, read_numbers("Order;Net\n20;1\n;900")) fails Refusal {
    faults: [Fault { number: 3, problems: ["Order is blank."] }],
    ..,
  }

  expect ledger == ledger_with(order_rows)
}

test "a removal is refused if its orders are no longer those that were confirmed" {
  file = numbers(["20", "40"])
  confirmed = ledger_with(order_rows).plan_removal(file, Set())
  rows: List<Text> = each(
    order_rows + [order_40],
    order_rows[..2],
    [order_rows[2].replace("B. Lang", "A. Kern")],
    [order_rows[2].replace("20;", "40;")],
  )
  var ledger = ledger_with(rows)
  expect ledger.remove_orders(file, Set(), confirmed) fails Refusal { reasons: [_], faults: [] }
  expect ledger == ledger_with(rows)

  ledger = ledger_with(order_rows[2..4])
  ledger.remove_orders(file, Set(), confirmed)
  expect ledger.orders.keys() == [21]
}

test "a name keeps its spelling until its last order is removed" {
  var ledger = ledger_with(order_rows)
  _ = remove(edit ledger, numbers(["12"]))
  expect ledger.orders[7].supplier == "Müller Bau"
  _ = remove(edit ledger, numbers(["7"]))
  expect add(edit ledger, [order_rows[1]]) == (1, 0, 0)
  expect ledger.orders[7].supplier == "MÜLLER Bau"
}

// With so few of each, rows often repeat, correct or equal one another. A net of 0 is faulty.
type Few = Int where 0 <= it <= 4

test "any series of files leaves the orders that a plain model has" (
  files: List<(List<(Few, Few)>, List<Few>)>,
) {
  var ledger = ledger_with([]), model = Map<Int, Int>()
  for (rows, recorded) in files {
    corrected = rows.filter(((id, net)) => model.has(id) and model[id] != net)
    added = rows.count(((id, _)) => not model.has(id))
    is_sound = rows.all(((id, net)) => net > 0 and rows.count(row => row.0 == id) == 1)
      and corrected.all(((id, _)) => not recorded.has(id))

    lines = rows.map(((id, net)) => "{id};02.02.2026;Roth;Farbe;Bauamt;Kern;0,0{net}")
    numbers = recorded.map(id => Int(id))
    if is_sound {
      expect add(edit ledger, lines, numbers)
        == (added, corrected.size, rows.size - added - corrected.size)
      for (id, net) in rows { model[id] = net }
    } else {
      expect add(edit ledger, lines, numbers) fails Refusal { faults: [_, ..], .. }
    }

    expect ledger.orders.map((id, order) => (Int(id), order.net.units)).sorted()
      == model.map((id, net) => (id, net)).sorted()
  }
}

test "any series of loads and removals leaves the orders that a plain model has" (
  rounds: List<(List<Few>, List<Few>, Few?)>,
) {
  var ledger = ledger_with([]), model = Map<Int, Int>()
  for round, (loaded, named, recorded) in rounds {
    for id in loaded {
      euros = 10 * round + id + 1
      expect add(edit ledger, ["{id};02.02.2026;Roth;Farbe;Bauamt;Kern;{euros}"]).0
        == if model.has(id) { 0 } else { 1 }
      model[id] = 100 * euros
    }

    going = named.filter(id => model.has(id))
    is_sound = Set.of(named).size == named.size and going.all(id => recorded != id)
    file = numbers(named.map(id => "{id}"))
    on_record: List<Int> = if recorded is some(id) { [id] } else { [] }
    if is_sound {
      expect remove(edit ledger, file, on_record)
        == (going.size, going.sum(id => model[id]), named.size - going.size)
      for id in going { _ = model.swap_remove(id) }
    } else {
      expect remove(edit ledger, file, on_record) fails Refusal { faults: [_, ..], .. }
    }

    expect ledger.orders.map((id, order) => (Int(id), order.net.units)).sorted()
      == model.map((id, net) => (id, net)).sorted()
  }
}
