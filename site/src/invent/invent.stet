// Invents a town with two years of orders. The same number always gives the same town.
import random { Rng }
import time
import ../rules/contracts { Contract }
import ../rules/limits { Change, Ladder, Limits }
import ./names { Department, Purpose, Supplier }
import ../rules/order { Day, Order }
import ../rules/town { Town }
import ./dice { any_workday, first_day, last_day, ordinary_order, pick, share_of, workday }
import ./needs { Need, all_needs }
import ./stories

pub const town_names: List<Text> = [
  "Lindenbrück", "Bad Erlenau", "Falkenrode", "Obermühlfurt", "Tannwedel", "Weidenhaven",
]

pub type InventedNumber = Int where 0 <= it < town_names.size

pub fn invent_town(number: InventedNumber) -> Town {
  var rng = random.new(number)
  limits = invent_limits(edit rng)
  contracts = invent_contracts(edit rng)

  // These departments are in the habit of staying under the limits.
  evaders = rng.sample([Department.works, :buildings, :schools, :parks, :town_hall], 2)

  var orders = planted_orders(edit rng, contracts, evaders, limits)
  for need in all_needs {
    orders.append(everyday_orders(edit rng, need, evaders, limits))
    for contract in contracts {
      if contract.purpose == need.purpose.label {
        orders.append(call_offs(edit rng, need, contract))
      }
    }
  }

  orders.sort_by(order => order.day)
  for at, edit order in orders { order.id = 1001 + at }

  Town {
    name: town_names[number],
    first_day,
    last_day,
    limits,
    contracts,
    orders,
    departments: Department.all.map(it => town.Department { name: it.label, german: it.german }),
    suppliers: Supplier.all.map(supplier => supplier.label),
  }
}

// Months count from 0, which is the first in the records.
fn start_of_month(month: Int) -> Day {
  date =
    time.Date.from_day_number(first_day).plus_months(month) else panic("it's within a few years")
  date.day_number()
}

// The council raises the limits in the first year, and takes some of that back in the second.
fn invent_limits(edit rng: Rng) -> Limits {
  first = pick(edit rng, [
    Ladder { head: 1000, treasurer: 5000, council: 15_000 },
    Ladder { head: 1000, treasurer: 4000, council: 12_500 },
    Ladder { head: 1500, treasurer: 5000, council: 20_000 },
  ])
  raised = pick(edit rng, [
    Ladder { head: 3000, treasurer: 10_000, council: 30_000 },
    Ladder { head: 2500, treasurer: 10_000, council: 35_000 },
  ])
  lowered = pick(edit rng, [
    Ladder { head: 2000, treasurer: 7500, council: 25_000 },
    Ladder { head: 2000, treasurer: 6000, council: 25_000 },
  ])

  // allow(slow-guard): there are only two changes to compare.
  Limits {
    first,
    changes: [
      Change { from: start_of_month(rng.between(7, 10)), ladder: raised },
      Change { from: start_of_month(rng.between(15, 18)), ladder: lowered },
    ],
  }
}

// Two contracts last throughout, one runs out and one starts late.
fn invent_contracts(edit rng: Rng) -> List<Contract> {
  (long_ago, far_off) = (start_of_month(-12), start_of_month(36) - 1)
  runs_out = start_of_month(rng.between(10, 19)) - 1
  starts_late = start_of_month(rng.between(5, 11))
  [
    Contract {
      number: "RV-01",
      supplier: Supplier.eichner.label,
      purpose: Purpose.stationery.label,
      first_day: long_ago,
      last_day: far_off,
    },
    Contract {
      number: "RV-02",
      supplier: Supplier.yilmaz.label,
      purpose: Purpose.vehicles.label,
      first_day: long_ago,
      last_day: far_off,
    },
    Contract {
      number: "RV-03",
      supplier: Supplier.blank.label,
      purpose: Purpose.cleaning.label,
      first_day: long_ago,
      last_day: runs_out,
    },
    Contract {
      number: "RV-04",
      supplier: Supplier.lenz.label,
      purpose: Purpose.signs.label,
      first_day: starts_late,
      last_day: far_off,
    },
  ]
}

fn planted_orders(
  edit rng: Rng,
  contracts: [Contract],
  evaders: [Department],
  limits: Limits,
) -> List<Order> {
  var orders = List<Order>()
  for _ in 0..16 {
    department = if rng.chance(0.8) {
      pick(edit rng, evaders)
    } else {
      pick(edit rng, Department.all)
    }

    orders.append(stories.split_purchase(edit rng, department, limits))
  }

  storm = any_workday(edit rng, room: 30)
  orders.append(stories.storm_damage(edit rng, :roofing, storm, limits))
  orders.append(stories.storm_damage(edit rng, :trees, storm, limits))
  for _ in 0..2 {
    orders.append(stories.separate_schools(edit rng, limits))
    orders.append(stories.weekly_service(edit rng, limits))
  }

  for contract in contracts {
    if contract.last_day < last_day {
      orders.append(stories.after_contract(edit rng, contract, limits))
    }
  }

  orders
}

fn everyday_orders(
  edit rng: Rng,
  need: Need,
  evaders: [Department],
  limits: Limits,
) -> List<Order> {
  var orders = List<Order>()
  for _ in 0..need.count {
    department = pick(edit rng, need.departments)
    var order = ordinary_order(edit rng, need, department, any_workday(edit rng))
    if evaders.has(department) and rng.chance(0.75) { trim_to_limit(edit rng, edit order, limits) }
    orders.push(order)
  }

  orders
}

// An order that would be a little over a limit is cut down until it fits.
fn trim_to_limit(edit rng: Rng, edit order: Order, limits: Limits) {
  level = limits.approval_for(order) else return
  limit = limits.on(order.day, level)
  if order.net * 100 <= limit * 135 { order.net = share_of(edit rng, limit, 94, 100) }
}

// Orders under a contract come thick and fast, and would look like runs if they were counted.
fn call_offs(edit rng: Rng, need: Need, contract: Contract) -> List<Order> {
  var orders = List<Order>(), day = workday(max(contract.first_day, first_day + 1))
  while day <= min(contract.last_day, last_day) {
    orders.push(ordinary_order(edit rng, need, pick(edit rng, need.departments), day))
    day = workday(day + rng.between(3, 18))
  }

  orders
}
