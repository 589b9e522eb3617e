// Where a date or an amount lies in a chart. Positions are percentages, so that a chart fits any
// width without being measured, and its text keeps its size.
import ../rules/order { Euros }
import ../rules/town { first_day, last_day }

const day_count = F64(Int(last_day) - first_day + 1)

// The amount axis has three powers of ten, from €100 at the bottom to €100,000 at the top.
const lowest_cents = 10_000.0
const decades = 3.0

// Where a day begins.
pub fn day_edge(day: Int) -> F64 { F64(day - first_day) / day_count * 100.0 }

pub fn day_middle(day: Int) -> F64 { day_edge(day) + 50.0 / day_count }

// Measured from the top. An amount that's beyond the axis goes at its end.
pub fn amount_depth(amount: Euros) -> F64 {
  100.0 - (F64(amount.units) / lowest_cents).log10().clamp(0.0, decades) / decades * 100.0
}

// A pixel spans many cents, so this gives an amount with just two significant digits.
pub fn amount_at(depth: F64) -> Euros {
  cents = lowest_cents * 10.0.pow((100.0 - depth.clamp(0.0, 100.0)) / 100.0 * decades)
  step = 10.0.pow(cents.log10().floor() - 1.0)
  Euros.units(((cents / step).round() * step).round().to_int() else panic("it's on the axis"))
}

expect amount_at(0.0) == 100_000 and amount_at(50.0) == 3200 and amount_at(140.0) == 100
expect amount_at(amount_depth(7500)) == 7500
