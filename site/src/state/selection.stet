// Only the selected order is stored. Its group is worked out afresh, so it can't be partial or
// stale.
import ../rules/order { Order }
import ../rules/runs { find_run }
import ../rules/timelines { revealed_by }
import ./current
import ./focus

var clicked: Order? = none

// The town may have been changed since the click, even in another tab.
pub live order: Order? = if @clicked is some(it) and current.town.orders.has(it) {
  it
} else {
  none
}

pub live group = @order.map(selected => revealed_by(selected, current.all_groups))
pub live orders: List<Order> = @group?.orders else []
pub live order_ids = Set.of(@orders.map(it => it.id))
pub live run = if @group is some(revealed) { find_run(revealed, current.town.limits) } else { none }

// Where the selected run comes among those that match the filters, by priority.
pub live place = focus.shown_runs.find_where(shown => @group == shown.group)

pub fn step(direction: Int) {
  next = @place.map(at => Int(at) + direction) else 0
  if focus.shown_runs.get(next) is some(shown) { select(shown.tipping_order()) }
}

pub fn select(chosen: Order) { @clicked = chosen }

// A removed order's case file mustn't open by itself if that order is loaded again.
pub fn forget_missing() { @clicked = @order }

pub fn clear() { @clicked = none }
