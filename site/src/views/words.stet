// Amounts and orders are written the same way in every browser, to match the page's English.
import ../rules/contracts { is_under_contract }
import ../rules/dates
import ../rules/order { Euros, Order }
import ../rules/town { Town }

pub fn exact(amount: Euros) -> Text {
  require amount >= 0

  "€{(amount.units / 100).with_commas()}.{(amount.units % 100).zero_pad(2)}"
}

// Leaves out the cents only if there are none, so nothing is ever rounded.
pub fn short(amount: Euros) -> Text { exact(amount).replace(".00", "") }

pub fn order_numbers(ids: [Int]) -> Text { ids.map(id => "{id}").join(" ") }

pub fn margin(amount: Euros, limit: Euros) -> Text {
  if amount == limit { return "exactly at it" }
  if amount < limit { "{exact(limit - amount)} under" } else { "{exact(amount - limit)} over" }
}

// Whose approval an order needs when it's taken alone.
pub fn approval(order: Order, town: Town) -> Text {
  if is_under_contract(order, town.contracts) { return "Under contract" }
  town.limits.approval_for(order)?.approver else "None needed"
}

pub fn describe(order: Order) -> Text {
  "{exact(order.net)} on {dates.in_words(order.day)} · {order.supplier} · {order.purpose}"
}

expect exact(1_234_567.05) == "€1,234,567.05" and exact(0) == "€0.00"
expect short(5000) == "€5,000" and short(5000.01) == "€5,000.01"
expect margin(9.99, 10) == "€0.01 under" and margin(10.01, 10) == "€0.01 over"
expect margin(10, 10) == "exactly at it"
