// Only the selected order is stored. Its group is worked out afresh, so it can't be partial or
// stale.
import ../rules/order { Order }
import ../rules/runs { find_run }
import ../rules/timelines { revealed_by }
import ./records

pub var order: Order? = none

pub live group = @order.map(selected => revealed_by(selected, records.all_groups))
pub live orders: List<Order> = @group?.orders else []
pub live run = if @group is some(revealed) { find_run(revealed, records.town.limits) } else { none }

pub fn select(clicked: Order) { @order = clicked }

pub fn clear() { @order = none }
