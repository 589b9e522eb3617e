import ../rules/typed_amounts { ways_to_write }
import ./cases { today }
import ./sheet { Refusal }

const sound_order: List<Text> = [
  "50", "02.02.2026", "Roth", "Farbe", "Bauamt", "Kern", "10", "", "",
]

// Reads one order, in which this cell has been changed.
fn order_with(column: Str, cell: Str) -> Reading<OrderNumber, Details> {
  columns = order_columns + optional_order_columns
  cells = List.filled_by(9, at => if columns[at] == column { Text(cell) } else { sound_order[at] })
  read_orders("{columns.join(";")}\n{cells.join(";")}", today)
}

fn problems<K: Key, T>(reading: Reading<K, T>) -> List<Text> {
  reading.faults.map(fault => "{fault.number}: {fault.problems.join(" ")}")
}

// Every faulty amount is followed by this.
fn advice_for(column: Str) -> Text {
  if column == "Net" { " {amount_advice}" } else { "" }
}

fn expect_refused(column: Str, cells: [Text], problem: Str) {
  for cell in cells {
    reading = order_with(column, cell)
    expect reading.rows.size == 0
      and problems(reading) == ["2: {column} “{cell}” {problem}.{advice_for(column)}"]
  }
}

test "an order is read with all its details" {
  expect order_with("Site", " Altes  Rathaus ").rows[50].value == Details {
    day: 20_486,
    supplier: "Roth",
    purpose: "Farbe",
    department: "Bauamt",
    buyer: "Kern",
    net: 10,
    site: "Altes Rathaus",
    is_urgent: false,
  }
}

test "only Site and Urgent may be blank" {
  column = each(order_columns)
  expect problems(order_with(column, " ")) == ["2: {column} is blank.{advice_for(column)}"]
}

test "an order's number has up to 12 digits" {
  expect ["0", " 007", "999999999999"].flat_map(cell => order_with("Order", cell).rows.keys())
    == [0, 7, 999_999_999_999]
  expect_refused(
    "Order",
    ["1000000000000", "0000000000001", "-1", "+1", "1.000", "1,0", "4,5E+09", "A1", "1_0"],
    "isn’t a whole number of up to 12 digits",
  )
}

test "a date has one of two forms, and lies from 2000 to today" {
  expect ["2000-01-01", "29.02.2024", "01.03.2027"].map(
    cell => order_with("Date", cell).rows[50].value.day
  ) == [10_957, 19_782, today]
  expect_refused(
    "Date",
    [
      "29.02.2026", "1.3.2026", "01.03.26", "2026.03.01", "01-03-2026", "03/01/2026", "20260301",
      "2026-3-1", "001.3.2026", "01.03.2026 10:00", "2026-13-01",
    ],
    "isn’t a date such as 31.03.2026 or 2026-03-31",
  )
  expect_refused("Date", ["31.12.1999", "2100-01-01"], "isn’t from 2000 to 2099")
  expect problems(order_with("Date", "02.03.2027")) == ["2: Date 02.03.2027 is after today."]
}

test "an amount is read to the cent, however it's written, unless that's like 1,200" (number: u64) {
  cents = each(1, 120_000, 99_999_999_999, 1 + Int(number % 99_999_999_999))
  for cell in ways_to_write(cents) {
    if 100_000 <= cents < 100_000_000 and cell == (cents / 100).with_commas() {
      expect_refused("Net", [cell], "may have three decimals")
    } else {
      expect order_with("Net", cell).rows[50].value.net.units == cents
    }
  }
}

type Decimals = Int where 3 <= it <= 6

// Only 1.000 to 999.999 are taken, since that's how a German spreadsheet writes whole thousands.
test "a number with more than two decimals is refused, in orders and in limits" (
  euros: u32,
  fraction: u32,
  decimals: Decimals,
) {
  whole = each(0, 1, 999, 1000, Int(euros) % 1000, Int(euros) % 1_000_000)
  places = each(3, decimals)
  mark = each(",", ".")
  cell = "{whole}{mark}{(Int(fraction) % 10.pow(places)).zero_pad(places)}"
  is_thousands = mark == "." and places == 3 and 1 <= whole <= 999
  expected = if is_thousands { [100 * (1000 * whole + Int(fraction) % 1000)] } else { List<Int>() }

  expect order_with("Net", cell).rows.map((_, row) => row.value.net.units) == expected
  expect read_limits("{limit_columns.join(";")}\n01.01.2024;0,01;0,02;{cell}").rows
      .map((_, row) => row.value.council.units)
    == expected
}

test "an amount is above zero and under a billion" {
  expect_refused(
    "Net",
    ["0", "0,00", "-10,00", "1.000.000.000", "99999999999999999999", "10,00 €", "1.234,567"],
    "isn’t an amount above zero and under a billion",
  )
}

test "a row with several faulty amounts says once how to write them" {
  expect problems(read_limits("{limit_columns.join(";")}\n01.01.2024;1,000;5.000;15.000 €")) == [
    "2: Department head “1,000” may have three decimals. {amount_advice} Council “15.000 €” isn’t an amount above zero and under a billion.",
  ]
}

test "Urgent is yes, no or blank" {
  expect ["yes", "Yes ", "no", ""].map(cell => order_with("Urgent", cell).rows[50].value.is_urgent)
    == [true, true, false, false]
  expect_refused("Urgent", ["ja", "1"], "isn’t yes or no")
}

test "a row has all its problems, and a number can't come again even after a faulty row" {
  file = "{order_columns.join(";")}\n7;02.02.2026;;Farbe;;Kern;10\n07;02.02.2026;R;F;B;K;"
  expect problems(read_orders(file, today)) == [
    "2: Supplier is blank. Department is blank.",
    "3: Order 07 is already in row 2. Net is blank. {amount_advice}",
  ]
}

test "limits rise, and no date comes twice" {
  reading = read_limits("""
    Council;Treasurer;Department head;From
    3;2;1,99;31.12.2099
    3;2;1;2099-12-31
    3;2;2;01.01.2025
    3;3;2;01.01.2026
    """)
  expect reading.rows.map((from, row) => (from, row.value))
    == [(47_481, LimitAmounts { head: 1.99, treasurer: 2, council: 3 })]
  expect problems(reading) == [
    "3: From 2099-12-31 is already in row 2.",
    "4: The amounts have to rise from Department head to Treasurer to Council.",
    "5: The amounts have to rise from Department head to Treasurer to Council.",
  ]
}

test "a contract may last one day, and none comes twice" {
  reading = read_contracts("""
    Contract;Supplier;Purpose;From;To
    RV-1;Roth;Farbe;02.02.2026;02.02.2026
    RV-1 ;Lenz;Farbe;02.02.2026;02.02.2027
    RV-2;Roth;Farbe;02.02.2026;01.02.2026
    """)
  expect reading.rows.map((number, row) => (number, row.value))
    == [("RV-1", Terms { supplier: "Roth", purpose: "Farbe", from: 20_486, to: 20_486 })]
  expect problems(reading) == ["3: Contract RV-1 is already in row 2.", "4: To is before From."]
}

test "a file of another kind lacks columns" {
  expect read_limits(contract_columns.join(";")) fails Refusal { reasons: [_, _, _], .. }
}
