// All that has been loaded into Your town, and the only ways in which it can change.
import json { Json }
import ../rules/dates
import ../rules/order { Euros }
import ./files { Amounts, Details, FileDay, Name, Numbers, OrderNumber, Terms }
import ./names { Spellings, key_of }
import ./sheet { Fault, Reading, Refusal, Row }

pub const most_orders = 10_000

// The limits are by the day that they're in force from. Only this file can write these fields, so
// its claims cover every change to them.
pub type Ledger {
  pub readonly limits: Map<FileDay, Amounts>,
  pub readonly contracts: Map<Name, Terms>,
  pub readonly orders: Map<OrderNumber, Details>,
}
  // allow(slow-guard): a town changes its limits now and then, so the inner loop is short.
  claim every _, order in @orders { has_limit(order, @limits) }
  claim @orders.size <= 10_000
  claim every method except [remove_orders] {
    every id, _ in old @orders { @orders.has(id) }
  }
  claim every method except [load_orders, remove_orders] { identical(@orders, old @orders) }
  // An order is never overwritten by another.
  claim every method {
    every id, now in @orders { keeps_date_or_supplier(old @orders, id, now) }
  }

pub Ledger is Json { is_saved = true }

pub fn Ledger.new() -> Ledger { Ledger { limits: Map(), contracts: Map(), orders: Map() } }

fn has_limit<T>(order: Details, limits: Map<FileDay, T>) -> Bool {
  any from, _ in limits { from <= order.day }
}

spec fn keeps_date_or_supplier(
  known: Map<OrderNumber, Details>,
  id: OrderNumber,
  now: Details,
) -> Bool {
  if known.get(id) is some(was) {
    now.day == was.day or key_of(now.supplier) == key_of(was.supplier)
  } else {
    true
  }
}

spec fn holds_just<K: Key, T: Equal>(values: Map<K, T>, file: Reading<K, T>) -> Bool {
  (every key, row in file.rows { values.get(key) == row.value })
    and every key, _ in values { file.rows.has(key) }
}

pub fn Ledger.load_limits(edit self, file: Reading<FileDay, Amounts>) {
  claim succeeds
    == (file.faults.is_empty() and every _, order in old @orders { has_limit(order, file.rows) })
  claim if fails { identical(self, old self) } else { holds_just(@limits, file) }
  claim identical(@contracts, old @contracts)

  if not file.faults.is_empty() { fail Refusal { faults: file.faults } }

  stranded = @orders.values().filter(order => not has_limit(order, file.rows))
  if stranded.map(order => order.day).min() is some(day) {
    count = stranded.size.with_noun("order", "orders")
    fail Refusal {
      reasons: ["It would leave {count} without a limit in force, from {dates.iso(day)}."],
    }
  }

  @limits = Map()
  join(edit @limits, file.rows)
}

pub fn Ledger.load_contracts(edit self, file: Reading<Name, Terms>) {
  claim succeeds == file.faults.is_empty()
  claim if fails { identical(self, old self) } else { holds_just(@contracts, file) }
  claim identical(@limits, old @limits)

  if not file.faults.is_empty() { fail Refusal { faults: file.faults } }
  @contracts = Map()
  join(edit @contracts, file.rows)
}

type OrderRows = Map<OrderNumber, Row<Details>>

pub data Tally { added: Size, corrected: Size, unchanged: Size }

spec fn is_same_order(one: Details, other: Details) -> Bool {
  (one.day, one.net, one.is_urgent) == (other.day, other.net, other.is_urgent)
    and key_of(one.supplier) == key_of(other.supplier)
    and key_of(one.purpose) == key_of(other.purpose)
    and key_of(one.department) == key_of(other.department)
    and key_of(one.buyer) == key_of(other.buyer)
    and key_of(one.site) == key_of(other.site)
}

// `recorded` has the orders that are in an entry of the record.
pub fn Ledger.load_orders(
  edit self,
  file: Reading<OrderNumber, Details>,
  recorded: Set<Int>,
) -> Tally {
  // The file is there in full, and nothing else is new, or nothing has changed.
  claim if fails { identical(self, old self) } else { file.faults.is_empty() }
  claim every id, row in file.rows {
    fails or (@orders.get(id) is some(order) and is_same_order(order, row.value))
  }

  claim every id, _ in @orders { (old @orders).has(id) or file.rows.has(id) }
  claim identical(@limits, old @limits) and identical(@contracts, old @contracts)

  // An order that's on the record, or isn't in the file, stays exactly as it was.
  claim every id, order in old @orders {
    if recorded.has(id) or not file.rows.has(id) { @orders.get(id) == order }
  }

  // A sound file is taken if it fits, and its orders have their limits, aren't on the record, and
  // don't take another order's number.
  claim if file.faults.is_empty()
      and old @orders.size + file.rows.size <= 10_000
      and every id, row in file.rows {
        has_limit(row.value, old @limits)
          and not recorded.has(id)
          and keeps_date_or_supplier(old @orders, id, row.value)
      } {
    succeeds
  }

  claim if succeeds { @orders.size == old @orders.size + result.added }

  rows = @respelled(file.rows)
  prove every id, row in rows {
    file.rows.get(id) is some(given) and is_same_order(row.value, given.value)
  }

  faults = file.faults + @objections(rows, recorded)
  added = rows.count((id, _) => not @orders.has(id))
  corrected = rows.count((id, row) => @would_correct(id, row.value))

  var reasons = List<Text>()
  if @limits.size == 0 and faults.size > file.faults.size {
    reasons.push("The limits have to be loaded first.")
  }

  if @orders.size + added > most_orders {
    total = (@orders.size + added).with_commas()
    reasons.push("It would take the town to {total} orders, past {most_orders.with_commas()}.")
  }

  if not (faults.is_empty() and reasons.is_empty()) {
    fail Refusal { reasons, faults: faults.sorted_by(fault => fault.number) }
  }

  join(edit @orders, rows)
  Tally { added, corrected, unchanged: rows.size - added - corrected }
}

fn Ledger.would_correct(self, id: OrderNumber, order: Details) -> Bool {
  @orders.get(id) is some(known) and known != order
}

// With another date and another supplier it's another order, as when numbers start again at 1.
fn Ledger.would_overwrite(self, id: OrderNumber, order: Details) -> Bool {
  @orders.get(id) is some(known)
    and known.day != order.day
    and key_of(known.supplier) != key_of(order.supplier)
}

// What's wrong with rows that are sound in themselves.
fn Ledger.objections(self, rows: OrderRows, recorded: Set<Int>) -> List<Fault> {
  claim result.is_empty() == every id, row in rows {
    has_limit(row.value, @limits)
      and keeps_date_or_supplier(@orders, id, row.value)
      and not (recorded.has(id) and @would_correct(id, row.value))
  }

  var faults = List<Fault>()
  for id, row in rows {
    var problems = List<Text>()
    if not has_limit(row.value, @limits) {
      problems.push("No limit is in force on {dates.iso(row.value.day)}.")
    }

    if @would_overwrite(id, row.value) {
      known = @orders[id]
      problems.push(
        "Order {id} is already an order of {dates.in_words(known.day)} to {known.supplier}. Use another number, or remove that order first."
      )
    }

    if recorded.has(id) and @would_correct(id, row.value) {
      problems.push("Order {id} is in the record of decisions, so it can’t be corrected.")
    }

    if not problems.is_empty() { faults.push(Fault { number: row.number, problems }) }
  }

  faults
}

// Each name keeps the spelling that the town's orders have, so that no load alters how an order is
// shown. A new name is spelled as in its earliest order, wherever that is in the file.
fn Ledger.respelled(self, rows: OrderRows) -> OrderRows {
  claim result.size == rows.size
  claim every id, _ in result { rows.has(id) }
  claim every id, row in rows {
    result.get(id) is some(it) and is_same_order(it.value, row.value)
  }

  var spellings = @spellings()
  for (_, id) in rows.map((id, row) => (row.value.day, id)).sorted() {
    _ = respell(rows[id].value, edit spellings)
  }

  var respelled = OrderRows()
  for id, row in rows {
    respelled[id] = Row { ..row, value: respell(row.value, edit spellings) }
  }

  respelled
}

// Each name is spelled as in its earliest order. Loads leave a name with one spelling, but a ledger
// that an earlier release saved can have both Yılmaz and YILMAZ.
pub fn Ledger.with_names_merged(self) -> Ledger {
  claim is_same_ledger(result, self)

  var spellings = Spellings(), orders = @orders
  for (_, id) in @orders.map((id, order) => (order.day, id)).sorted() {
    orders[id] = respell(@orders[id], edit spellings)
  }

  Ledger { ..self, orders }
}

// They differ in nothing but how their orders' names are spelled.
pub spec fn is_same_ledger(ledger: Ledger, saved: Ledger) -> Bool {
  ledger.limits == saved.limits
    and ledger.contracts == saved.contracts
    and ledger.orders.size == saved.orders.size
    and every id, was in saved.orders {
      ledger.orders.get(id) is some(now) and is_same_order(now, was)
    }
}

pub fn Ledger.spellings(self) -> Spellings {
  var spellings = Spellings()
  for _, details in @orders { _ = respell(details, edit spellings) }
  spellings
}

fn respell(details: Details, edit spellings: Spellings) -> Details {
  claim is_same_order(result, details)

  Details {
    ..details,
    supplier: spellings.of(details.supplier),
    purpose: spellings.of(details.purpose),
    department: spellings.of(details.department),
    buyer: spellings.of(details.buyer),
    site: spellings.of(details.site),
  }
}

// What the officer is asked about: the orders that would go, and how many numbers name none.
pub data Removal { orders: Map<OrderNumber, Details>, passed_over: Size }

pub fn Removal.total(self) -> Euros {
  claim result.units == @orders.values().sum(order => order.net.units)

  @orders.values().sum(order => order.net)
}

// An order that's on the record has to stay, or a new one with its number would inherit a verdict.
pub fn Ledger.plan_removal(self, file: Numbers, recorded: Set<Int>) -> Removal {
  claim succeeds
    == (file.faults.is_empty()
      and every id, _ in file.rows { not (@orders.has(id) and recorded.has(id)) })

  // It has exactly the orders that the file names, and each other number is passed over.
  claim if succeeds {
    (every id, _ in @orders { result.orders.has(id) == file.rows.has(id) })
      and (every id, order in result.orders { @orders.get(id) == order })
      and result.orders.size + result.passed_over == file.rows.size
  }

  var orders = Map<OrderNumber, Details>(), faults = file.faults
  for id, row in file.rows {
    invariant every it, order in orders { file.rows.has(it) and @orders.get(it) == order }
    invariant every it, _ in file.rows { _rest.has(it) or orders.has(it) == @orders.has(it) }

    order = @orders.get(id) else continue
    orders[id] = order
    if recorded.has(id) {
      problem = "Order {id} is in the record of decisions, so it can’t be removed."
      faults.push(Fault { number: row.number, problems: [problem] })
    }
  }

  if not faults.is_empty() {
    fail Refusal { faults: faults.sorted_by(fault => fault.number) }
  }

  Removal { orders, passed_over: file.rows.size - orders.size }
}

// The town and its record may have changed while the officer was being asked.
pub fn Ledger.remove_orders(edit self, file: Numbers, recorded: Set<Int>, confirmed: Removal) {
  claim succeeds == ((old self).plan_removal(file, recorded) returns plan and plan == confirmed)

  // All that the file names is gone, or nothing has changed.
  claim if fails { identical(self, old self) } else { file.faults.is_empty() }
  claim every id, _ in file.rows { fails or not @orders.has(id) }
  claim if succeeds { @orders.size == old @orders.size - confirmed.orders.size }

  // An order only goes if it's named, was confirmed just as it is, and isn't on the record.
  claim every id, order in old @orders {
    @orders.has(id)
      or (file.rows.has(id) and confirmed.orders.get(id) == order and not recorded.has(id))
  }

  // All that's left is exactly as it was.
  claim every id, order in @orders { (old @orders).get(id) == order }
  claim identical(@limits, old @limits) and identical(@contracts, old @contracts)

  plan = @plan_removal(file, recorded)
  if plan != confirmed {
    fail Refusal { reasons: ["Its orders have changed since you were asked. Choose it again."] }
  }

  for id, _ in plan.orders {
    invariant every later, _ in _rest { @orders.has(later) }

    _ = @orders.swap_remove(id)
  }
}

// Each row adds its value, or replaces the one that has its key.
fn join<K: Key + Copy + Owned, T: Copy + Owned + Equal>(
  edit values: Map<K, T>,
  rows: Map<K, Row<T>>,
) {
  claim every key, row in rows { values.get(key) == row.value }
  claim every key, value in old values { rows.has(key) or values.get(key) == value }
  claim every key, _ in values { rows.has(key) or (old values).has(key) }
  claim values.size == old values.size + rows.count((key, _) => not (old values).has(key))

  for key, row in rows {
    invariant every later, _ in _rest { values.has(later) == (old values).has(later) }
    invariant values.size + rows.count((it, _) => _rest.has(it) and not (old values).has(it))
      == old values.size + rows.count((it, _) => not (old values).has(it))

    values[key] = row.value
  }
}
