// All that has been loaded into Your town, and the only ways in which it can change.
import json { Json }
import ../rules/dates
import ../rules/order { Euros }
import ./files { Details, FileDay, LimitAmounts, Name, Numbers, OrderNumber, Orders, Terms }
import ./names { key_of }
import ./sheet { Fault, Reading, Refusal }
import ./spelling { is_same_order, respelled }

part ledger_loads, ledger_removals

pub const most_orders = 10_000

// The limits are by the day that they're in force from. Only this file and its two parts can write
// these fields, so the claims here cover every change to them.
pub type Ledger {
  pub readonly limits: Map<FileDay, LimitAmounts>,
  pub readonly contracts: Map<Name, Terms>,
  pub readonly orders: Map<OrderNumber, Details>,
}
  // allow(slow-guard): a town changes its limits now and then, so the inner loop is short.
  claim every _, order in @orders { has_limit(order, @limits) }
  claim @orders.size <= 10_000
  claim every method except [remove_orders] {
    every id, _ in old @orders { @orders.has(id) }
  }
  claim every method except [load_orders, remove_orders] { identical(@orders, old @orders) }
  // An order is never overwritten by another.
  claim every method {
    every id, now in @orders { keeps_date_or_supplier(old @orders, id, now) }
  }

pub Ledger is Json { is_saved = true }

pub fn Ledger.new() -> Ledger { Ledger { limits: Map(), contracts: Map(), orders: Map() } }

fn has_limit<T>(order: Details, limits: Map<FileDay, T>) -> Bool {
  any from, _ in limits { from <= order.day }
}

spec fn keeps_date_or_supplier(known: Orders, id: OrderNumber, now: Details) -> Bool {
  if known.get(id) is some(was) {
    now.day == was.day or key_of(now.supplier) == key_of(was.supplier)
  } else {
    true
  }
}

// Loads leave a name with one spelling, but a ledger that an earlier release saved can have both
// Yılmaz and YILMAZ.
pub fn Ledger.with_names_merged(self) -> Ledger {
  claim is_same_ledger(result, self)

  Ledger { ..self, orders: respelled(@orders, known: Orders()) }
}

// They differ in nothing but how their orders' names are spelled.
pub spec fn is_same_ledger(ledger: Ledger, saved: Ledger) -> Bool {
  ledger.limits == saved.limits
    and ledger.contracts == saved.contracts
    and ledger.orders.size == saved.orders.size
    and every id, was in saved.orders {
      ledger.orders.get(id) is some(now) and is_same_order(now, was)
    }
}
