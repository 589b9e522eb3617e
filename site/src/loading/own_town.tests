import ./cases { contracts_file, limits_file, order_40, order_rows, orders_file, today }
import ./files { read_contracts, read_limits, read_orders }

fn town_from(limits: Str, contracts: Str, rows: [Text]) -> Town {
  var ledger = Ledger()
  ledger.load_contracts(read_contracts(contracts))
  ledger.load_limits(read_limits(limits))
  _ = ledger.load_orders(read_orders(orders_file(rows), today), Set())
  town_of(ledger)
}

fn periods(town: Town) -> List<Text> {
  town.periods().map(
    it => "{time.Date.from_day_number(it.from)} {time.Date.from_day_number(it.to)} {it.ladder.head}"
  )
}

expect town_of(Ledger()).orders.is_empty()

test "the town has its own names and months, and its orders go by date and then by number" {
  town = town_from(limits_file, contracts_file, order_rows + ["9;03.03.2026;aue;Dach;Ämter;Kern;1"])
  expect town.orders.map(order => order.id) == [4_500_000_030, 9, 12, 7, 20, 21, 22, 23, 31]
  expect town.suppliers == ["aue", "Lenz; Söhne", "Müller Bau", "Müller Bau GmbH", "Papier Öztürk"]
  expect town.departments.map(it => it.name) == ["Ämter", "Bauamt", "Schulamt"]
  expect town.contracts.map(it => it.supplier) == ["Papier Öztürk"]
  expect periods(town) == ["2024-11-01 2026-06-30 1000.00", "2026-07-01 2027-02-28 2000.00"]
}

test "no limit is drawn or listed before its own date" {
  town = town_from(limits_file.replace("01.01.2024", "10.03.2026"), contracts_file, [order_40])
  expect periods(town) == ["2026-03-10 2026-03-31 1000.00"]
}
