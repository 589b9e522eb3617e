// Only the selected order is stored. Its group is worked out afresh, so it can't be partial or
// stale.
import ../rules/order { Order }
import ../rules/timelines { revealed_by }
import ./records

pub var order: Order? = none

pub live group = @order.map(selected => revealed_by(selected, records.all_groups))
pub live orders: List<Order> = @group?.orders else []

pub fn select(clicked: Order) { @order = clicked }

pub fn clear() { @order = none }
