// Loading a file of limits, contracts or orders.
part of ledger

spec fn holds_just<K: Key, T: Equal>(values: Map<K, T>, file: Reading<K, T>) -> Bool {
  (every key, row in file.rows { values.get(key) == row.value })
    and every key, _ in values { file.rows.has(key) }
}

pub fn Ledger.load_limits(edit self, file: Reading<FileDay, LimitAmounts>) {
  claim succeeds
    == (file.faults.is_empty() and every _, order in old @orders { has_limit(order, file.rows) })
  claim if fails { identical(self, old self) } else { holds_just(@limits, file) }
  claim identical(@contracts, old @contracts)

  if not file.faults.is_empty() { fail Refusal { faults: file.faults } }

  stranded = @orders.values().filter(order => not has_limit(order, file.rows))
  if stranded.map(order => order.day).min() is some(day) {
    count = stranded.size.with_noun("order", "orders")
    fail Refusal {
      reasons: ["It would leave {count} without a limit in force, from {dates.iso(day)}."],
    }
  }

  @limits = values_in(file)
}

pub fn Ledger.load_contracts(edit self, file: Reading<Name, Terms>) {
  claim succeeds == file.faults.is_empty()
  claim if fails { identical(self, old self) } else { holds_just(@contracts, file) }
  claim identical(@limits, old @limits)

  if not file.faults.is_empty() { fail Refusal { faults: file.faults } }
  @contracts = values_in(file)
}

pub data Tally { added: Size, corrected: Size, unchanged: Size }

// `recorded` has the orders that are in an entry of the record.
pub fn Ledger.load_orders(
  edit self,
  file: Reading<OrderNumber, Details>,
  recorded: Set<Int>,
) -> Tally {
  // The file is there in full, and nothing else is new, or nothing has changed.
  claim if fails { identical(self, old self) } else { file.faults.is_empty() }
  claim every id, row in file.rows {
    fails or (@orders.get(id) is some(order) and is_same_order(order, row.value))
  }

  claim every id, _ in @orders { (old @orders).has(id) or file.rows.has(id) }
  claim identical(@limits, old @limits) and identical(@contracts, old @contracts)

  // An order that's on the record, or isn't in the file, stays exactly as it was.
  claim every id, order in old @orders {
    if recorded.has(id) or not file.rows.has(id) { @orders.get(id) == order }
  }

  // A sound file is taken if it fits, and its orders have their limits, aren't on the record, and
  // don't take another order's number.
  claim if file.faults.is_empty()
      and old @orders.size + file.rows.size <= 10_000
      and every id, row in file.rows {
        has_limit(row.value, old @limits)
          and not recorded.has(id)
          and keeps_date_or_supplier(old @orders, id, row.value)
      } {
    succeeds
  }

  claim if succeeds { @orders.size == old @orders.size + result.added }

  given = respelled(values_in(file), known: @orders)
  prove every id, order in given {
    file.rows.get(id) is some(row) and is_same_order(order, row.value)
  }

  objections = @objections(given, recorded)
  faults =
    file.faults + objections.map((id, problems) => Fault { number: file.rows[id].number, problems })
  added = given.count((id, _) => not @orders.has(id))
  corrected = given.count((id, order) => @would_correct(id, order))

  var reasons = List<Text>()
  if @limits.size == 0 and objections.size > 0 {
    reasons.push("The limits have to be loaded first.")
  }

  if @orders.size + added > most_orders {
    total = (@orders.size + added).with_commas()
    reasons.push("It would take the town to {total} orders, past {most_orders.with_commas()}.")
  }

  if not (faults.is_empty() and reasons.is_empty()) {
    fail Refusal { reasons, faults: faults.sorted_by(fault => fault.number) }
  }

  join(edit @orders, given)
  Tally { added, corrected, unchanged: given.size - added - corrected }
}

fn Ledger.would_correct(self, id: OrderNumber, order: Details) -> Bool {
  @orders.get(id) is some(known) and known != order
}

// With another date and another supplier it's another order, as when numbers start again at 1.
fn Ledger.would_overwrite(self, id: OrderNumber, order: Details) -> Bool {
  @orders.get(id) is some(known)
    and known.day != order.day
    and key_of(known.supplier) != key_of(order.supplier)
}

// What's wrong with each order whose row is sound in itself.
fn Ledger.objections(self, given: Orders, recorded: Set<Int>) -> Map<OrderNumber, List<Text>> {
  claim result.is_empty() == every id, order in given {
    has_limit(order, @limits)
      and keeps_date_or_supplier(@orders, id, order)
      and not (recorded.has(id) and @would_correct(id, order))
  }

  var objections = Map<OrderNumber, List<Text>>()
  for id, order in given {
    var problems = List<Text>()
    if not has_limit(order, @limits) {
      problems.push("No limit is in force on {dates.iso(order.day)}.")
    }

    if @would_overwrite(id, order) {
      known = @orders[id]
      problems.push(
        "Order {id} is already an order of {dates.in_words(known.day)} to {known.supplier}. Use another number, or remove that order first."
      )
    }

    if recorded.has(id) and @would_correct(id, order) {
      problems.push("Order {id} is in the record of decisions, so it can’t be corrected.")
    }

    if not problems.is_empty() { objections[id] = problems }
  }

  objections
}

fn values_in<K: Key + Copy + Owned, T: Copy + Owned + Equal>(file: Reading<K, T>) -> Map<K, T> {
  claim holds_just(result, file) and result.size == file.rows.size

  var values = Map<K, T>()
  for key, row in file.rows {
    invariant values.size + _rest.size() == file.rows.size
    invariant every later, _ in _rest { not values.has(later) }

    values[key] = row.value
  }

  values
}

// Each given order is added, or replaces the one that has its number.
fn join(edit orders: Orders, given: Orders) {
  claim every id, order in given { orders.get(id) == order }
  claim every id, order in old orders { given.has(id) or orders.get(id) == order }
  claim every id, _ in orders { given.has(id) or (old orders).has(id) }
  claim orders.size == old orders.size + given.count((id, _) => not (old orders).has(id))

  for id, order in given {
    invariant every later, _ in _rest { orders.has(later) == (old orders).has(later) }
    invariant orders.size + given.count((it, _) => _rest.has(it) and not (old orders).has(it))
      == old orders.size + given.count((it, _) => not (old orders).has(it))

    orders[id] = order
  }
}
