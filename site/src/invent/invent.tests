import ../rules/bunching { measure }
import ../rules/groups { Gap, group_orders }
import ../rules/limits { Level }
import ../rules/runs { find_runs }

expect "{time.Date.from_day_number(first_day)} {time.Date.from_day_number(last_day)}"
  == "2025-01-01 2026-12-31"

expect invent_town(0) == invent_town(0) and invent_town(0).orders != invent_town(1).orders

test "every town's orders fit the charts, and have something to find" {
  town = invent_town(each(0..town_names.size))
  expect town.orders.all(
    order => first_day <= order.day <= last_day and 100 <= order.net <= 100_000
  )
  expect Set.of(town.orders.map(order => order.id)).size == town.orders.size
  expect find_runs(group_orders(town.orders, town.contracts, 10), town.limits).size >= 20
  expect Level.all.any(level => measure(town.orders, level, town.limits).strength() == :strong)
}

// The rest of this file is a slow model of the rules, which shares no code with them.
fn model_limit(town: Town, day: Day, level: Int) -> Int {
  var ladder = town.limits.first
  for change in town.limits.changes {
    if day >= change.from { ladder = change.ladder }
  }

  [ladder.head, ladder.treasurer, ladder.council][level].units
}

fn model_groups(town: Town, gap: Int) -> List<List<Order>> {
  var found = List<List<Order>>()
  for order in town.orders {
    kind = (order.supplier, order.purpose)
    if town.contracts.any(
      it => (it.supplier, it.purpose) == kind and it.first_day <= order.day <= it.last_day
    ) {
      continue
    }

    home = found.find_where(
      group => group.any(
        it => (it.supplier, it.purpose) == kind and (it.day - order.day).abs() <= gap
      )
    )
    if home is some(at) { found[at].push(order) } else { found.push([order]) }
  }

  found
}

// Gives the group's first id, the level and the total in cents.
fn model_run(town: Town, group: [Order]) -> (Int, Int, Int)? {
  for level in [2, 1, 0] {
    small = group.filter(it => it.net.units <= model_limit(town, it.day, level))
    for order in small {
      so_far = small.filter(it => it.day <= order.day).sum(it => it.net.units)
      if so_far > model_limit(town, order.day, level) {
        return (group[0].id, level, small.sum(it => it.net.units))
      }
    }
  }

  none
}

test "the runs in every town are those that a slow model finds" {
  town = invent_town(each(0..town_names.size))
  gap: Gap = each(0, 10, 60)
  found = find_runs(group_orders(town.orders, town.contracts, gap), town.limits)
  expect found.map(run => (run.id(), Int(run.level), run.total().units)).sorted()
    == model_groups(town, gap).filter_map(group => model_run(town, group)).sorted()
}
