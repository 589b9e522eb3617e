// Your town, as the rules and the views take any town.
import time
import ../rules/contracts { Contract }
import ../rules/limits { Change, Ladder, Limits }
import ../rules/order { Day, Order }
import ../rules/town { Department, Town }
import ./files { Amounts, Details }
import ./ledger { Ledger }
import ./names { key_of }

pub const own_name = "Your town"

// A town has to have limits, but these judge no order, and aren't shown.
const empty_town = Town {
  name: own_name,
  first_day: 0,
  last_day: 0,
  limits: Limits { first: Ladder { head: 1, treasurer: 2, council: 3 }, changes: [] },
  contracts: [],
  orders: [],
  departments: [],
  suppliers: [],
}

pub fn town_of(ledger: Ledger) -> Town {
  orders = ledger.orders.map(order_of).sorted_by(order => (order.day, order.id))
  if orders.is_empty() { return empty_town }

  changes = ledger.limits.map(change_of).sorted_by(change => change.from)

  // The records are whole months, but don't reach back before the limits do.
  Town {
    name: own_name,
    first_day: max(month_of(orders[0].day).first_day().day_number(), changes[0].from),
    last_day: month_of(orders[orders.size - 1].day).last_day().day_number(),
    // allow(slow-guard): a town changes its limits now and then, so there are few to compare.
    limits: Limits { first: changes[0].ladder, changes: changes[1..] },
    contracts: contracts_of(ledger),
    orders,
    departments: names_in(orders.map(order => order.department)).map(name => Department { name }),
    suppliers: names_in(orders.map(order => order.supplier)),
  }
}

fn order_of(id: Int, details: Details) -> Order {
  Details { day, supplier, purpose, department, buyer, net, site, is_urgent } = details
  Order { id, day, supplier, purpose, department, buyer, site, net, vat_percent: none, is_urgent }
}

fn change_of(from: Day, amounts: Amounts) -> Change {
  Amounts { head, treasurer, council } = amounts
  Change { from, ladder: Ladder { head, treasurer, council } }
}

// They take the orders' spellings, whichever was loaded first.
fn contracts_of(ledger: Ledger) -> List<Contract> {
  var spellings = ledger.spellings(), contracts = List<Contract>()
  for number, terms in ledger.contracts {
    (supplier, purpose) = (spellings.of(terms.supplier), spellings.of(terms.purpose))
    contracts.push(Contract {
      number,
      supplier,
      purpose,
      first_day: terms.from,
      last_day: terms.to,
    })
  }

  contracts
}

fn month_of(day: Day) -> time.YearMonth { time.Date.from_day_number(day).year_month() }

fn names_in(names: [Text]) -> List<Text> {
  Set.of(names).keys().map(name => (key_of(name), name)).sorted().map(((_, name)) => name)
}
