// Small, round data for the rules' tests.
import ./contracts { Contract }
import ./groups { Group }
import ./limits { Change, Ladder, Limits }
import ./order { Day, Order, Price }
import ./runs { Run, find_run }
import ./town { Town }

// The limits rise on day 100, and the lower two fall again on day 200.
pub const sample_limits = Limits {
  first: Ladder { head: 1000, treasurer: 5000, council: 15_000 },
  changes: [
    Change { from: 100, ladder: Ladder { head: 3000, treasurer: 10_000, council: 25_000 } },
    Change { from: 200, ladder: Ladder { head: 2000, treasurer: 7500, council: 25_000 } },
  ],
}

pub fn sample(id: Int, day: Day, net: Price) -> Order {
  Order {
    id,
    day,
    supplier: "Brandt",
    purpose: "Roofing",
    department: "Buildings",
    buyer: "A. Lang",
    site: "Rathaus",
    net,
    vat_percent: 19,
    is_urgent: false,
  }
}

pub fn sample_contract(first_day: Day, last_day: Day) -> Contract {
  Contract { number: "RV-1", supplier: "Brandt", purpose: "Roofing", first_day, last_day }
}

// The orders are numbered from 1.
pub fn sample_group(orders: [(Day, Price)]) -> Group {
  Group { orders: List.filled_by(orders.size, at => sample(at + 1, orders[at].0, orders[at].1)) }
}

pub const sample_town = Town {
  name: "Musterstadt",
  first_day: 0,
  last_day: 729,
  limits: sample_limits,
  contracts: [sample_contract(500, 600)],
  orders: [],
  departments: [],
  suppliers: [],
}

pub fn sample_run(orders: [(Day, Price)]) -> Run {
  find_run(sample_group(orders), sample_limits) else panic("these orders aren't a run")
}
