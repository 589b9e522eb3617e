// Your town, as the rules and the views take any town.
import time
import unicode
import ../rules/contracts { Contract }
import ../rules/limits { Change, Ladder, Limits }
import ../rules/order { Day, Order }
import ../rules/town { Department, Town }
import ./files { Details, LimitAmounts }
import ./ledger { Ledger }
import ./names { key_of }
import ./spelling { spellings_in }

pub const own_name = "Your town"

// A Town has to have days and limits, so these are made up. They're never shown, because `Page`
// only draws the charts and the table of limits for a town with orders, and all else that shows a
// limit is about an order.
const empty_town = Town {
  name: own_name,
  first_day: 0,
  last_day: 0,
  limits: Limits { first: Ladder { head: 1, treasurer: 2, council: 3 }, changes: [] },
  contracts: [],
  orders: [],
  departments: [],
  suppliers: [],
}

// On each day from a row's date until the next row's, the limits are that row's amounts.
spec fn are_as_given(limits: Limits, ledger: Ledger) -> Bool {
  every from, amounts in ledger.limits {
    every day: Day {
      if from <= day and (every other, _ in ledger.limits { not (from < other <= day) }) {
        limits.on(day, :head) == amounts.head
          and limits.on(day, :treasurer) == amounts.treasurer
          and limits.on(day, :council) == amounts.council
      }
    }
  }
}

pub fn town_of(ledger: Ledger) -> Town {
  claim is_permutation(result.orders, ledger.orders.map(order_of))
  claim every at in 1..result.orders.size {
    (result.orders[at - 1].day, result.orders[at - 1].id)
      <= (result.orders[at].day, result.orders[at].id)
  }

  // No order is judged by a limit that the town didn't give for its date.
  claim result.orders.is_empty() or are_as_given(result.limits, ledger)
  claim every order in result.orders {
    any from, _ in ledger.limits { from <= order.day }
  }

  orders = ledger.orders.map(order_of).sorted_by(order => (order.day, order.id))
  if orders.is_empty() { return empty_town }

  start = ledger.limits.keys().min() else panic("every order has a limit")

  // The records are whole months, but don't reach back before the limits do.
  Town {
    name: own_name,
    first_day: max(month_of(orders[0].day).first_day().day_number(), start),
    last_day: month_of(orders[orders.size - 1].day).last_day().day_number(),
    limits: limits_of(ledger),
    contracts: contracts_of(ledger),
    orders,
    departments: names_in(orders.map(order => order.department)).map(name => Department { name }),
    suppliers: names_in(orders.map(order => order.supplier)),
  }
}

fn order_of(id: Int, details: Details) -> Order {
  claim (result.id, result.day, result.net) == (id, details.day, details.net)

  Details { day, supplier, purpose, department, buyer, net, site, is_urgent } = details
  Order { id, day, supplier, purpose, department, buyer, site, net, vat_percent: none, is_urgent }
}

fn limits_of(ledger: Ledger) -> Limits {
  require ledger.limits.size > 0
  claim are_as_given(result, ledger)

  days = ledger.limits.keys().sorted()
  changes = days.map(from => change_of(from, ledger.limits[from]))
  prove every from, _ in ledger.limits { days.has(from) }
  prove every at, from in days { ledger.limits.has(from) and changes[at].from == from }

  // allow(slow-guard): a town changes its limits now and then, so there are few to compare.
  Limits { first: changes[0].ladder, changes: changes[1..] }
}

fn change_of(from: Day, amounts: LimitAmounts) -> Change {
  LimitAmounts { head, treasurer, council } = amounts
  Change { from, ladder: Ladder { head, treasurer, council } }
}

// They take the orders' spellings, whichever was loaded first.
fn contracts_of(ledger: Ledger) -> List<Contract> {
  var spellings = spellings_in(ledger.orders), contracts = List<Contract>()
  for number, terms in ledger.contracts {
    (supplier, purpose) = (spellings.settle(terms.supplier), spellings.settle(terms.purpose))
    contracts.push(Contract {
      number,
      supplier,
      purpose,
      first_day: terms.from,
      last_day: terms.to,
    })
  }

  contracts
}

fn month_of(day: Day) -> time.YearMonth { time.Date.from_day_number(day).year_month() }

// In alphabetical order, with Ä among the As.
fn names_in(names: [Text]) -> List<Text> {
  Set.of(names)
    .keys()
    .map(name => (unicode.nfd(key_of(name)), name))
    .sorted()
    .map(((_, name)) => name)
}
