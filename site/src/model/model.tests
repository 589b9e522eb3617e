// A slow model of the rules, written from README.md. It shares their types and none of their code.
// Amounts are in cents, and levels count from 0 for the department head's.
import time
import ../rules/order { Day, Order }
import ../rules/town { Town }

// `group` and `counted` are in date order, and `tipping` is the order that passed `limit`.
pub data ModelRun {
  group: List<Order>,
  level: Int,
  counted: List<Order>,
  total: Int,
  days: Int,
  tipping: Order,
  limit: Int,
}

pub fn model_limit(town: Town, day: Day, level: Int) -> Int {
  var ladder = town.limits.first
  for change in town.limits.changes {
    if day >= change.from { ladder = change.ladder }
  }

  [ladder.head, ladder.treasurer, ladder.council][level].units
}

pub fn model_is_contracted(town: Town, order: Order) -> Bool {
  town.contracts.any(
    it => (it.supplier, it.purpose) == (order.supplier, order.purpose)
      and it.first_day <= order.day <= it.last_day
  )
}

// The groups come in the order of their first orders.
pub fn model_groups(town: Town, gap: Int) -> List<List<Order>> {
  var found = List<List<Order>>()
  for order in town.orders.sorted_by(it => (it.day, it.id)) {
    if model_is_contracted(town, order) { continue }

    kind = (order.supplier, order.purpose)
    home = found.find_where(
      group => group.any(
        it => (it.supplier, it.purpose) == kind and (it.day - order.day).abs() <= gap
      )
    )
    if home is some(at) { found[at].push(order) } else { found.push([order]) }
  }

  found
}

pub fn model_run_at(town: Town, group: [Order], level: Int) -> ModelRun? {
  counted = group.filter(it => it.net.units <= model_limit(town, it.day, level))
  for order in counted {
    so_far = counted.filter(it => (it.day, it.id) <= (order.day, order.id)).sum(it => it.net.units)
    limit = model_limit(town, order.day, level)
    if so_far > limit {
      days = counted.map(it => Int(it.day))
      return ModelRun {
        group,
        level,
        counted,
        total: counted.sum(it => it.net.units),
        days: (try days.max()) - (try days.min()) + 1,
        tipping: order,
        limit,
      }
    }
  }

  none
}

pub fn model_runs(town: Town, gap: Int) -> List<ModelRun> {
  model_groups(town, gap).filter_map(
    group => model_run_at(town, group, 2)
      else model_run_at(town, group, 1)
      else model_run_at(town, group, 0)
  )
}

// README.md gives no weights or thresholds, so those in these two are taken from the rules.

// The points for being just under a limit, for the level, for speed and for having one buyer.
pub fn model_points(town: Town, run: ModelRun) -> List<Int> {
  count = Int(run.counted.size)
  just_under = run.counted.count(order => [0, 1, 2].any(level => {
    limit = model_limit(town, order.day, level)
    9 * limit < 10 * order.net.units and order.net.units <= limit
  }))

  var by_buyer = Map<Text, Int>()
  for order in run.counted { by_buyer.get_or_insert(order.buyer, 0) += 1 }
  busiest = by_buyer.values().sorted()[by_buyer.size - 1]

  [
    40 * just_under / count,
    [10, 20, 30][run.level],
    15 - min((run.days - 1) / (count - 1), 15),
    15 * (busiest - 1) / (count - 1),
  ]
}

// The titles of the explanations that fit, in alphabetical order. Each move of the limit is one.
pub fn model_explanations(town: Town, run: ModelRun) -> List<Text> {
  orders = run.counted
  (first, last) = (orders[0], orders[orders.size - 1])
  contracts =
    town.contracts.filter(it => (it.supplier, it.purpose) == (first.supplier, first.purpose))
  years = orders.map(it => time.Date.from_day_number(it.day).year)
  sites = orders.filter(it => not it.site.is_empty()).map(it => it.site)
  moves = town.limits.changes.filter(
    it => first.day < it.from <= last.day
      and model_limit(town, it.from, run.level) != model_limit(town, it.from - 1, run.level)
  )

  fits: List<(Text, Bool)> = [
    ("A contract had just ended", contracts.any(it => first.day - it.last_day is 1..=90)),
    ("A contract was on its way", contracts.any(it => it.first_day - last.day is 1..=90)),
    ("A regular service", orders.any(one => orders.count(it => it.net == one.net) > 2)),
    ("An emergency", orders.any(it => it.is_urgent)),
    ("An estimate that slipped", 10 * (run.total - run.limit) <= run.limit),
    ("Extras to a larger order", run.group.size > orders.size),
    ("Separate departments", orders.any(it => it.department != first.department)),
    ("Separate sites", sites.min() != sites.max()),
    ("Two budget years", years.min() != years.max()),
  ]

  var titles = fits.filter(it => it.1).map(it => it.0)
  for _ in moves { titles.push("The limit moved") }
  if titles.size < 2 { titles.push("A need that grew") }
  titles.sorted()
}
