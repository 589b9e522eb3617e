// The town that's being looked at, and what the rules find in its orders.
import json { Json }
import storage
import ../invent/invent { invent_town, town_names }
import ../loading/own_town { town_of }
import ../rules/contracts { is_under_contract }
import ../rules/groups { Gap, group_orders }
import ../rules/priority { rank }
import ../rules/runs { find_runs }
import ../rules/standing { find_standings }
import ./loaded

// Your town comes after the invented ones. The chosen number is saved, so if a town is added,
// whoever left the page in Your town will next open it in the new one.
pub const own_number: Int = town_names.size
pub type TownNumber = Int where 0 <= it <= own_number

data Settings { town_number: TownNumber = 0, gap: Gap = 7 }

Settings is Json

// These are kept, since the officer's decisions are about the groups that they make.
live settings = storage.slot("settings", Settings {})

pub live gap: Gap = @settings.value.gap
pub live town_number: TownNumber = @settings.value.town_number

pub live is_own = @town_number == own_number

pub live town = if @is_own { town_of(loaded.ledger) } else { invent_town(@town_number) }
pub live contracted = @town.orders.filter(order => is_under_contract(order, @town.contracts))
pub live all_groups = group_orders(@town.orders, @town.contracts, @gap)
pub live all_runs = rank(find_runs(@all_groups, @town.limits), @town.limits)
pub live standings = find_standings(@contracted, @all_runs)
pub live uncontracted = @all_groups.flat_map(group => group.orders)

pub fn set_gap(days: Gap) { @settings.change(it => it.gap = days) }

pub fn visit(number: TownNumber) { @settings.change(it => it.town_number = number) }
