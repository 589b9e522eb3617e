// A slow model of the rules, written from README.md. It shares their types and none of their code.
// Amounts are in cents, and levels count from 0 for the department head's.
import ./rules/order { Day, Order }
import ./rules/town { Town }

// `group` and `counted` are in date order, and `tipping` is the order that passed `limit`.
pub data ModelRun {
  group: List<Order>,
  level: Int,
  counted: List<Order>,
  total: Int,
  days: Int,
  tipping: Order,
  limit: Int,
}

pub fn model_limit(town: Town, day: Day, level: Int) -> Int {
  var ladder = town.limits.first
  for change in town.limits.changes {
    if day >= change.from { ladder = change.ladder }
  }

  [ladder.head, ladder.treasurer, ladder.council][level].units
}

pub fn model_is_contracted(town: Town, order: Order) -> Bool {
  town.contracts.any(
    it => (it.supplier, it.purpose) == (order.supplier, order.purpose)
      and it.first_day <= order.day <= it.last_day
  )
}

// The groups come in the order of their first orders.
pub fn model_groups(town: Town, gap: Int) -> List<List<Order>> {
  var found = List<List<Order>>()
  for order in town.orders.sorted_by(it => (it.day, it.id)) {
    if model_is_contracted(town, order) { continue }

    kind = (order.supplier, order.purpose)
    home = found.find_where(
      group => group.any(
        it => (it.supplier, it.purpose) == kind and (it.day - order.day).abs() <= gap
      )
    )
    if home is some(at) { found[at].push(order) } else { found.push([order]) }
  }

  found
}

pub fn model_run_at(town: Town, group: [Order], level: Int) -> ModelRun? {
  counted = group.filter(it => it.net.units <= model_limit(town, it.day, level))
  for order in counted {
    so_far = counted.filter(it => (it.day, it.id) <= (order.day, order.id)).sum(it => it.net.units)
    limit = model_limit(town, order.day, level)
    if so_far > limit {
      days = counted.map(it => Int(it.day))
      return ModelRun {
        group,
        level,
        counted,
        total: counted.sum(it => it.net.units),
        days: (try days.max()) - (try days.min()) + 1,
        tipping: order,
        limit,
      }
    }
  }

  none
}

pub fn model_runs(town: Town, gap: Int) -> List<ModelRun> {
  model_groups(town, gap).filter_map(
    group => model_run_at(town, group, 2)
      else model_run_at(town, group, 1)
      else model_run_at(town, group, 0)
  )
}
