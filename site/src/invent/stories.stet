// Runs that are planted among the ordinary orders. Some are split purchases and some only look like
// it. Nothing marks them, so the page has to find them as it would real ones.
import random { Rng }
import ../rules/contracts { Contract }
import ../rules/limits { Level, Limits }
import ./names { Department, Purpose }
import ../rules/order { Day, Order }
import ./dice { any_workday, ordinary_order, pick, share_of, workday }
import ./needs { Need, all_needs, buyers_in, sites_of }

// How a run is spread out. Its prices are from `low` to `high` percent of the limit.
data Shape { count: Int, most_days_apart: Int, low: Int, high: Int }

// The limit that such a purchase is most likely to come up against.
fn nearest_level(need: Need, day: Day, limits: Limits) -> Level {
  Level.all.first_where(level => need.usual_euros * 70 <= limits.on(day, level).units) else :council
}

fn series(
  edit rng: Rng,
  need: Need,
  department: Department,
  start: Day,
  shape: Shape,
  limits: Limits,
) -> List<Order> {
  level = nearest_level(need, start, limits)
  var order = ordinary_order(edit rng, need, department, start), orders = List<Order>()
  for _ in 0..shape.count {
    order.net = share_of(edit rng, limits.on(order.day, level), shape.low, shape.high)
    orders.push(order)
    order.day = workday(order.day + rng.between(1, shape.most_days_apart))
  }

  orders
}

fn need_for(edit rng: Rng, purposes: [Purpose]) -> Need {
  pick(edit rng, all_needs.filter(need => purposes.has(need.purpose)))
}

pub fn split_purchase(edit rng: Rng, department: Department, limits: Limits) -> List<Order> {
  need = pick(edit rng, all_needs.filter(it => it.departments.has(department)))
  shape = Shape {
    count: rng.between(2, 5),
    most_days_apart: rng.between(2, 8),
    low: rng.between(84, 97),
    high: 100,
  }

  series(edit rng, need, department, any_workday(edit rng, room: 50), shape, limits)
}

pub fn storm_damage(edit rng: Rng, purpose: Purpose, day: Day, limits: Limits) -> List<Order> {
  need = need_for(edit rng, [purpose])
  shape = Shape { count: 4, most_days_apart: 2, low: 35, high: 99 }
  series(edit rng, need, need.departments[0], day, shape, limits)
    .map(order => Order { ..order, is_urgent: true })
}

// Three schools each order for themselves, in the same week or two.
pub fn separate_schools(edit rng: Rng, limits: Limits) -> List<Order> {
  need = need_for(edit rng, [:furniture, :computers, :painting])
  shape = Shape { count: 3, most_days_apart: 4, low: 70, high: 99 }
  var orders = series(edit rng, need, :schools, any_workday(edit rng, room: 30), shape, limits)
  for at, edit order in orders {
    order.site = sites_of(:schools)[at]
    order.buyer = buyers_in(:schools)[at]
  }

  orders
}

// Nobody has noticed that the contract ran out.
pub fn after_contract(edit rng: Rng, contract: Contract, limits: Limits) -> List<Order> {
  need = need_for(edit rng, Purpose.all.filter(purpose => purpose.label == contract.purpose))
  shape = Shape { count: 5, most_days_apart: 7, low: 40, high: 95 }
  series(edit rng, need, need.departments[0], workday(contract.last_day + 3), shape, limits)
}

pub fn weekly_service(edit rng: Rng, limits: Limits) -> List<Order> {
  need = need_for(edit rng, [:catering, :planting, :printing])
  first = ordinary_order(edit rng, need, need.departments[0], any_workday(edit rng, room: 60))
  net = share_of(edit rng, limits.on(first.day, :head), 30, 45)
  List.filled_by(7, week => Order { ..first, day: first.day + 7 * week, net })
}
