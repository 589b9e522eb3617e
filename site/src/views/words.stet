// Amounts and dates are written the same way in every browser, to match the page's English.
import time
import ../rules/order { Day, Euros, Order }

const month_names: List<Text> = [
  "Jan", "Feb", "Mar", "Apr", "May", "Jun", "Jul", "Aug", "Sep", "Oct", "Nov", "Dec",
]

pub fn exact(amount: Euros) -> Text {
  require amount >= 0

  "€{(amount.units / 100).with_commas()}.{(amount.units % 100).zero_pad(2)}"
}

// Leaves out the cents only if there are none, so nothing is ever rounded.
pub fn short(amount: Euros) -> Text { exact(amount).replace(".00", "") }

pub fn month(day: Day) -> Text { month_names[time.Date.from_day_number(day).month - 1] }

pub fn date(day: Day) -> Text {
  full = time.Date.from_day_number(day)
  "{full.day} {month(day)} {full.year}"
}

pub fn describe(order: Order) -> Text {
  "{exact(order.net)} on {date(order.day)} · {order.supplier.label} · {order.purpose.label}"
}

expect exact(1_234_567.05) == "€1,234,567.05" and exact(0) == "€0.00"
expect short(5000) == "€5,000" and short(5000.01) == "€5,000.01"
expect date(20_089) == "1 Jan 2025" and date(20_818) == "31 Dec 2026"
