// Removing orders: working out what to ask the officer, and carrying that out.
part of ledger

// What the officer is asked about: the orders that would go, and how many numbers name none.
pub data Removal { orders: Orders, passed_over: Size }

pub fn Removal.total(self) -> Euros {
  claim result.units == @orders.values().sum(order => order.net.units)

  @orders.values().sum(order => order.net)
}

// An order that's on the record has to stay, or a new one with its number would inherit a verdict.
pub fn Ledger.plan_removal(self, file: Numbers, recorded: Set<Int>) -> Removal {
  claim succeeds
    == (file.faults.is_empty()
      and every id, _ in file.rows { not (@orders.has(id) and recorded.has(id)) })

  // It has exactly the orders that the file names, and each other number is passed over.
  claim if succeeds {
    (every id, _ in @orders { result.orders.has(id) == file.rows.has(id) })
      and (every id, order in result.orders { @orders.get(id) == order })
      and result.orders.size + result.passed_over == file.rows.size
  }

  var orders = Orders(), faults = file.faults
  for id, row in file.rows {
    invariant every it, order in orders { file.rows.has(it) and @orders.get(it) == order }
    invariant every it, _ in file.rows { _rest.has(it) or orders.has(it) == @orders.has(it) }

    order = @orders.get(id) else continue
    orders[id] = order
    if recorded.has(id) {
      problem = "Order {id} is in the record of decisions, so it can’t be removed."
      faults.push(Fault { number: row.number, problems: [problem] })
    }
  }

  if not faults.is_empty() {
    fail Refusal { faults: faults.sorted_by(fault => fault.number) }
  }

  Removal { orders, passed_over: file.rows.size - orders.size }
}

// The town and its record may have changed while the officer was being asked.
pub fn Ledger.remove_orders(edit self, file: Numbers, recorded: Set<Int>, confirmed: Removal) {
  claim succeeds == ((old self).plan_removal(file, recorded) returns plan and plan == confirmed)

  // All that the file names is gone, or nothing has changed.
  claim if fails { identical(self, old self) } else { file.faults.is_empty() }
  claim every id, _ in file.rows { fails or not @orders.has(id) }
  claim if succeeds { @orders.size == old @orders.size - confirmed.orders.size }

  // An order only goes if it's named, was confirmed just as it is, and isn't on the record.
  claim every id, order in old @orders {
    @orders.has(id)
      or (file.rows.has(id) and confirmed.orders.get(id) == order and not recorded.has(id))
  }

  // All that's left is exactly as it was.
  claim every id, order in @orders { (old @orders).get(id) == order }
  claim identical(@limits, old @limits) and identical(@contracts, old @contracts)

  plan = @plan_removal(file, recorded)
  if plan != confirmed {
    fail Refusal { reasons: ["Its orders have changed since you were asked. Choose it again."] }
  }

  for id, _ in plan.orders {
    invariant every later, _ in _rest { @orders.has(later) }

    _ = @orders.swap_remove(id)
  }
}
