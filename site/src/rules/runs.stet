// A run is a group whose small orders together pass a limit that none of them passes alone.
import ./contracts { Contract, is_under_contract }
import ./groups { Gap, Group, group_orders }
import ./limits { Level, Limits }
import ./order { Euros, Order }

// `parts` are the group's orders that stayed within this level's limit, and `tipping_at` is the
// position of the one that took their total past it. A larger order in the group had to go to this
// level's approver anyway, so it isn't counted, and it doesn't hide the others either.
pub data Run { group: Group, level: Level, parts: List<Order>, tipping_at: Size }
  where tipping_at < parts.size

// A run is known by its group's first order.
pub fn Run.id(self) -> Int { @group.first().id }

pub fn Run.tipping_order(self) -> read Order { @parts[@tipping_at] }

pub fn Run.total(self) -> Euros { @parts.sum(order => order.net) }

// The first and the last day both count.
pub fn Run.days(self) -> Int { @parts[@parts.size - 1].day - @parts[0].day + 1 }

// The limit that was passed.
pub fn Run.limit(self, limits: Limits) -> Euros { limits.on(@tipping_order().day, @level) }

// With this order, the total so far is over the limit in force on that order's own date.
spec fn tips(parts: [Order], at: Int, level: Level, limits: Limits) -> Bool {
  0 <= at < parts.size
    and parts[..at + 1].sum(order => order.net.units) > limits.on(parts[at].day, level).units
}

spec fn small_orders(group: Group, level: Level, limits: Limits) -> [Order] {
  group.orders.filter(order => limits.allows(order, level))
}

spec fn passes(group: Group, level: Level, limits: Limits) -> Bool {
  parts = small_orders(group, level, limits)
  any at in 0..parts.size { tips(parts, at, level, limits) }
}

// The run is made of this group's small orders, and it tips at the first one that takes their total
// past the limit.
spec fn is_run_of(run: Run, group: Group, limits: Limits) -> Bool {
  run.group == group
    and run.parts == small_orders(group, run.level, limits)
    and tips(run.parts, run.tipping_at, run.level, limits)
    and every at in 0..run.tipping_at { not tips(run.parts, at, run.level, limits) }
}

fn tipping_point(parts: [Order], level: Level, limits: Limits) -> Size? {
  claim if result is some(at) { tips(parts, at, level, limits) }
  claim every at in 0..(result else parts.size) { not tips(parts, at, level, limits) }

  var total: Euros = 0
  for at, order in parts {
    total += order.net
    if total > limits.on(order.day, level) { return at }
  }

  none
}

pub fn run_at(group: Group, level: Level, limits: Limits) -> Run? {
  claim (result is not none) == passes(group, level, limits)
  claim if result is some(run) { run.level == level and is_run_of(run, group, limits) }

  parts = group.orders.filter(order => limits.allows(order, level))
  tipping_at = try tipping_point(parts, level, limits)
  Run { group, level, parts, tipping_at }
}

// Finds the highest limit that the group's small orders pass together.
pub fn find_run(group: Group, limits: Limits) -> Run? {
  claim every level: Level {
    if passes(group, level, limits) { result is some(run) and Int(run.level) >= Int(level) }
  }

  claim if result is some(run) { is_run_of(run, group, limits) }

  // Nobody is suspected for a single order, or for one that was large enough to need the approval.
  claim if result is some(run) {
    run.parts.size >= 2
      and every order in run.parts { order.net <= limits.on(order.day, run.level) }
  }

  run_at(group, :council, limits)
    else run_at(group, :treasurer, limits)
    else run_at(group, :head, limits)
}

pub fn find_runs(groups: [Group], limits: Limits) -> List<Run> {
  claim every run in result { groups.has(run.group) and find_run(run.group, limits) == run }
  claim every group in groups {
    if find_run(group, limits) is some(run) { result.has(run) }
  }

  // No run is listed twice.
  claim result.size == groups.count(group => find_run(group, limits) is not none)

  groups.filter_map(group => find_run(group, limits))
}

// The page reports a run by its total, and by the date and the limit of its tipping order.
pub proof fn reported_figures_are_true(run: Run, group: Group, limits: Limits) {
  require is_run_of(run, group, limits)

  spec small = small_orders(group, run.level, limits)
  claim run.total().units == small.sum(order => order.net.units)
  claim every at, order in small {
    if tips(small, at, run.level, limits)
        and every earlier in 0..at { not tips(small, earlier, run.level, limits) } {
      run.tipping_order() == order and run.limit(limits) == limits.on(order.day, run.level)
    }
  }

  // Nobody is told that they passed a limit which their orders don't add up to.
  claim run.total() > run.limit(limits)
}

pub proof fn contracted_orders_never_count(
  orders: [Order],
  contracts: [Contract],
  gap: Gap,
  limits: Limits,
) {
  claim every run in find_runs(group_orders(orders, contracts, gap), limits) {
    every order in run.parts { not is_under_contract(order, contracts) }
  }
}
