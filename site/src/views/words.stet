// Amounts and dates are written the same way in every browser, to match the page's English.
import time
import ../rules/contracts { is_under_contract }
import ../rules/order { Day, Euros, Order }
import ../rules/town { Town }

const month_names: List<Text> = [
  "Jan", "Feb", "Mar", "Apr", "May", "Jun", "Jul", "Aug", "Sep", "Oct", "Nov", "Dec",
]

pub fn exact(amount: Euros) -> Text {
  require amount >= 0

  "€{(amount.units / 100).with_commas()}.{(amount.units % 100).zero_pad(2)}"
}

// Leaves out the cents only if there are none, so nothing is ever rounded.
pub fn short(amount: Euros) -> Text { exact(amount).replace(".00", "") }

pub fn month(day: Day) -> Text { month_names[time.Date.from_day_number(day).month - 1] }

pub fn day_and_month(day: Day) -> Text { "{time.Date.from_day_number(day).day} {month(day)}" }

pub fn date(day: Day) -> Text { "{day_and_month(day)} {time.Date.from_day_number(day).year}" }

pub fn dates(first: Day, last: Day) -> Text {
  if first == last { date(first) } else { "{date(first)} to {date(last)}" }
}

pub fn years(first: Day, last: Day) -> Text {
  (from, to) = (time.Date.from_day_number(first).year, time.Date.from_day_number(last).year)
  match to - from {
    0 => "in {from}"
    1 => "in {from} and {to}"
    else => "from {from} to {to}"
  }
}

pub fn order_numbers(ids: [Int]) -> Text { ids.map(id => "{id}").join(" ") }

pub fn margin(amount: Euros, limit: Euros) -> Text {
  if amount == limit { return "exactly at it" }
  if amount < limit { "{exact(limit - amount)} under" } else { "{exact(amount - limit)} over" }
}

// Whose approval an order needs when it's taken alone.
pub fn approval(order: Order, town: Town) -> Text {
  if is_under_contract(order, town.contracts) { return "Under contract" }
  town.limits.approval_for(order)?.approver else "None needed"
}

pub fn describe(order: Order) -> Text {
  "{exact(order.net)} on {date(order.day)} · {order.supplier} · {order.purpose}"
}

expect exact(1_234_567.05) == "€1,234,567.05" and exact(0) == "€0.00"
expect short(5000) == "€5,000" and short(5000.01) == "€5,000.01"
expect date(20_089) == "1 Jan 2025" and date(20_818) == "31 Dec 2026"
expect years(20_089, 20_453) == "in 2025" and years(20_088, 20_454) == "from 2024 to 2026"
expect margin(9.99, 10) == "€0.01 under" and margin(10.01, 10) == "€0.01 over"
expect margin(10, 10) == "exactly at it"

expect List.filled_by(12, at => month(20_089 + 31 * at)).join(" ")
  == "Jan Feb Mar Apr May Jun Jul Aug Sep Oct Nov Dec"
