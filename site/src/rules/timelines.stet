// What the supplier timelines show, and what a selected order reveals.
import ./contracts { is_under_contract }
import ./filter { Filter }
import ./groups { Gap, Group, are_related, are_whole, group_orders }
import ./order { Euros, Order }
import ./runs { Run, find_run, find_runs }
import ./town { Town }

// An order under a contract is in no group, so it's revealed by itself.
pub fn revealed_by(selected: Order, groups: [Group]) -> Group {
  claim result.orders.has(selected)
  claim groups.has(result) or result.orders == [selected]
  claim every gap: Gap {
    every group in groups {
      if are_whole(groups, gap) and group.orders.has(selected) { result == group }
    }
  }

  groups.first_where(group => group.orders.has(selected)) else Group { orders: [selected] }
}

// No order that's related to a revealed one is left hidden.
pub proof fn nothing_related_stays_hidden(
  town: Town,
  gap: Gap,
  selected: Order,
  seen: Order,
  other: Order,
) {
  require town.orders.has(selected) and not is_under_contract(selected, town.contracts)
  require town.orders.has(other) and not is_under_contract(other, town.contracts)
  require are_related(seen, other, gap)
  claim if revealed_by(selected, group_orders(town.orders, town.contracts, gap)) returns shown {
    if shown.orders.has(seen) { shown.orders.has(other) }
  }
}

// A case file finds its own run, from what's revealed. That has no order under a contract either.
pub proof fn no_case_file_counts_a_contract(town: Town, gap: Gap, selected: Order) {
  claim if revealed_by(selected, group_orders(town.orders, town.contracts, gap)) returns shown {
    if find_run(shown, town.limits) is some(run) {
      every order in run.parts { not is_under_contract(order, town.contracts) }
    }
  }
}

// One supplier's timeline.
pub data Lane {
  key supplier: Text,
  groups: List<Group> = [],
  runs: List<Run> = [],
  contracted: List<Order> = [],
}

pub fn Lane.total_in_runs(self) -> Euros { @runs.sum(run => run.total()) }

spec fn is_drawn(group: Group, lanes: [Lane]) -> Bool {
  any lane in lanes {
    lane.supplier == group.first().supplier and lane.groups.has(group)
  }
}

spec fn is_drawn_alone(order: Order, lanes: [Lane]) -> Bool {
  any lane in lanes {
    lane.supplier == order.supplier and lane.contracted.has(order)
  }
}

// The suppliers with the most money in runs come first, and those with nothing to show are left
// out.
pub fn find_lanes(town: Town, groups: [Group], filter: Filter, selected: Order?) -> List<Lane> {
  // A group is drawn whole or not at all, and the selected one is drawn whatever the filter says.
  claim every lane in result {
    every group in lane.groups { groups.has(group) }
  }

  claim every group in groups {
    if filter.touches(group, town) or (selected is some(order) and group.orders.has(order)) {
      is_drawn(group, result)
    }
  }

  // No other group is drawn, and none in another supplier's lane.
  claim every lane in result {
    every group in lane.groups {
      group.orders[0].supplier == lane.supplier
        and (filter.touches(group, town) or (selected is some(order) and group.orders.has(order)))
    }
  }

  // An order under a contract is drawn too, if it matches or is selected.
  claim every order in town.orders {
    if is_under_contract(order, town.contracts)
        and (filter.matches(order, town) or selected == order) {
      is_drawn_alone(order, result)
    }
  }

  shown = groups.filter(
    group => group.orders.any(order => filter.matches(order, town) or selected == order)
  )
  contracted = town.orders.filter(
    order => is_under_contract(order, town.contracts)
      and (filter.matches(order, town) or selected == order)
  )

  var places = Map<Text, Int>()
  for at, supplier in town.suppliers { places[supplier] = at }

  var lanes = by_supplier(shown, contracted)
    .values()
    .map(lane => Lane { ..lane, runs: find_runs(lane.groups, town.limits) })
  lanes.sort_by(lane => (-lane.total_in_runs().units, places.get(lane.supplier) else places.size))
  lanes
}

// These lanes have no runs yet.
fn by_supplier(groups: [Group], contracted: [Order]) -> Map<Text, Lane> {
  claim every supplier, lane in result {
    lane.supplier == supplier
      and every group in lane.groups { groups.has(group) and group.first().supplier == supplier }
  }

  claim every group in groups {
    result.get(group.first().supplier) is some(lane) and lane.groups.has(group)
  }

  claim every order in contracted {
    result.get(order.supplier) is some(lane) and lane.contracted.has(order)
  }

  var lanes = Map<Text, Lane>()
  for group in groups {
    supplier = group.first().supplier
    lanes.get_or_insert(supplier, Lane { supplier }).groups.push(group)
  }

  for order in contracted {
    supplier = order.supplier
    lanes.get_or_insert(supplier, Lane { supplier }).contracted.push(order)
  }

  lanes
}
