// All that has been loaded into Your town, and the only ways in which it can change.
import json { Json }
import time
import ./files { Amounts, Details, FileDay, Name, OrderNumber, Terms }
import ./names { Spellings }
import ./sheet { Fault, Reading, Refusal, Row }

pub const most_orders = 10_000

// The limits are by the day that they're in force from. Only this file can write these fields, so
// its claims cover every change to them.
pub type Ledger {
  pub readonly limits: Map<FileDay, Amounts>,
  pub readonly contracts: Map<Name, Terms>,
  pub readonly orders: Map<OrderNumber, Details>,
}
  // allow(slow-guard): a town changes its limits now and then, so the inner loop is short.
  claim every _, order in @orders {
    any from, _ in @limits { from <= order.day }
  }
  claim @orders.size <= most_orders

pub Ledger is Json { is_saved = true }

pub fn Ledger.new() -> Ledger { Ledger { limits: Map(), contracts: Map(), orders: Map() } }

pub fn Ledger.load_limits(edit self, file: Reading<FileDay, Amounts>) {
  if not file.faults.is_empty() { fail Refusal { faults: file.faults } }

  start = file.rows.keys().min()
  stranded = @orders.values().filter(order => is_before_limits(order, start))
  if stranded.map(order => order.day).min() is some(day) {
    count = stranded.size.with_noun("order", "orders")
    fail Refusal { reasons: ["It would leave {count} without a limit in force, from {date(day)}."] }
  }

  @limits = values_of(file)
}

pub fn Ledger.load_contracts(edit self, file: Reading<Name, Terms>) {
  if not file.faults.is_empty() { fail Refusal { faults: file.faults } }
  @contracts = values_of(file)
}

pub data Tally { added: Size, corrected: Size, unchanged: Size }

// `recorded` has the orders that are in an entry of the record.
pub fn Ledger.load_orders(
  edit self,
  file: Reading<OrderNumber, Details>,
  recorded: Set<Int>,
) -> Tally {
  rows = @respelled(file.rows)
  start = @limits.keys().min()
  var faults = copy file.faults, added = 0, corrected = 0
  for id, row in rows {
    var problems = List<Text>()
    if is_before_limits(row.value, start) {
      problems.push("No limit is in force on {date(row.value.day)}.")
    }

    if not @orders.has(id) {
      added += 1
    } else if @orders[id] != row.value {
      corrected += 1
      if recorded.has(id) {
        problems.push("Order {id} is in the record of decisions, so it can’t be corrected.")
      }
    }

    if not problems.is_empty() { faults.push(Fault { number: row.number, problems }) }
  }

  var reasons = List<Text>()
  if start is none and rows.size > 0 { reasons.push("The limits have to be loaded first.") }
  if @orders.size + added > most_orders {
    total = (@orders.size + added).with_commas()
    reasons.push("It would take the town to {total} orders, past {most_orders.with_commas()}.")
  }

  if not (faults.is_empty() and reasons.is_empty()) {
    fail Refusal { reasons, faults: faults.sorted_by(fault => fault.number) }
  }

  for id, row in rows { @orders[id] = row.value }
  Tally { added, corrected, unchanged: rows.size - added - corrected }
}

// Each name keeps the spelling that the town's orders have, so that no load alters how an order is
// shown. A new name is spelled as in its earliest order, wherever that is in the file.
fn Ledger.respelled(self, rows: Map<OrderNumber, Row<Details>>) -> Map<OrderNumber, Row<Details>> {
  var spellings = @spellings()
  for (_, id) in rows.map((id, row) => (row.value.day, id)).sorted() {
    _ = respell(rows[id].value, edit spellings)
  }

  var respelled = Map<OrderNumber, Row<Details>>()
  for id, row in rows {
    respelled[id] = Row { ..row, value: respell(row.value, edit spellings) }
  }

  respelled
}

pub fn Ledger.spellings(self) -> Spellings {
  var spellings = Spellings()
  for _, details in @orders { _ = respell(details, edit spellings) }
  spellings
}

fn respell(details: Details, edit spellings: Spellings) -> Details {
  Details {
    ..details,
    supplier: spellings.of(details.supplier),
    purpose: spellings.of(details.purpose),
    department: spellings.of(details.department),
    buyer: spellings.of(details.buyer),
    site: spellings.of(details.site),
  }
}

// `start` is the first day on which a limit is in force.
fn is_before_limits(order: Details, start: FileDay?) -> Bool {
  not (start is some(day) and day <= order.day)
}

fn values_of<K: Key + Copy + Owned, T: Copy + Owned>(file: Reading<K, T>) -> Map<K, T> {
  var values = Map<K, T>()
  for key, row in file.rows { values[key] = row.value }
  values
}

fn date(day: FileDay) -> Text { "{time.Date.from_day_number(day)}" }
