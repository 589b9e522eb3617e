// The town that's being looked at, and what the rules find in its orders.
import ../invent/invent { invent_town }
import ../rules/contracts { is_under_contract }
import ../rules/groups { Gap, group_orders }
import ../rules/priority { rank }
import ../rules/runs { find_runs }
import ../rules/standing { find_standings }

pub var gap: Gap = 7

pub live town = invent_town(0)
pub live contracted = @town.orders.filter(order => is_under_contract(order, @town.contracts))
pub live all_groups = group_orders(@town.orders, @town.contracts, @gap)
pub live all_runs = rank(find_runs(@all_groups, @town.limits), @town.limits)
pub live standings = find_standings(@contracted, @all_runs)
pub live uncontracted = @all_groups.flat_map(group => group.orders)

pub fn set_gap(days: Gap) { @gap = days }
