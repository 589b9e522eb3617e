// Where a date or an amount lies in a chart. Positions are percentages, so that a chart fits any
// width without being measured, and its text keeps its size.
import time
import ../rules/order { Day, Euros }
import ../rules/town { Town }

// The amount axis has whole powers of ten, from `lowest` at the bottom to `highest` at the top.
pub data Axes { first_day: Day, last_day: Day, lowest: Euros, highest: Euros }

// They take in every order, and every limit that's drawn across them.
pub fn axes_of(town: Town) -> Axes {
  amounts = town.orders.map(order => order.net)
    + town.periods().flat_map(period => [period.ladder.head, period.ladder.council])
  least = amounts.min() else panic("a town has limits")
  most = amounts.max() else least

  var lowest: Euros = 0.01, highest: Euros = 0.01
  while lowest * 10 <= least { lowest = lowest * 10 }
  while highest < most { highest = highest * 10 }
  Axes { first_day: town.first_day, last_day: town.last_day, lowest, highest }
}

fn Axes.day_count(self) -> F64 { F64(Int(@last_day) - @first_day + 1) }

fn Axes.decades(self) -> F64 { F64(@highest.units / @lowest.units).log10() }

// Where a day begins.
pub fn Axes.day_edge(self, day: Int) -> F64 { F64(day - @first_day) / @day_count() * 100.0 }

pub fn Axes.day_middle(self, day: Int) -> F64 { @day_edge(day) + 50.0 / @day_count() }

// Measured from the top. An amount that's beyond the axis goes at its end.
pub fn Axes.amount_depth(self, amount: Euros) -> F64 {
  height = (F64(amount.units) / F64(@lowest.units)).log10().clamp(0.0, @decades())
  100.0 - height / @decades() * 100.0
}

// A pixel spans many cents, so this gives an amount with just two significant digits.
pub fn Axes.amount_at(self, depth: F64) -> Euros {
  cents = F64(@lowest.units) * 10.0.pow((100.0 - depth.clamp(0.0, 100.0)) / 100.0 * @decades())
  step = 10.0.pow(cents.log10().floor() - 1.0)
  Euros.units(((cents / step).round() * step).round().to_int() else panic("it's on the axis"))
}

pub fn Axes.amount_ticks(self) -> List<Euros> {
  var ticks = List<Euros>(), tick = @lowest
  while tick <= @highest {
    ticks.push(tick)
    tick = tick * 10
  }

  ticks
}

// This leaves eight ticks at most, which is what a phone has room for.
table months_between_ticks(month_count: Int) -> Int {
  1..=5     => 1
  6..=24    => 3
  25..=48   => 6
  49..=96   => 12
  97..=192  => 24
  193..=480 => 60
  else      => 240
}

// A label is drawn to the right of its tick, so there's none in the last tenth.
pub fn Axes.date_ticks(self) -> List<time.Date> {
  first = time.Date.from_day_number(@first_day)
  months = first.year_month().through(time.Date.from_day_number(@last_day).year_month())
  step = months_between_ticks(months.size)
  ticks = months
    .filter(it => (12 * Int(it.year) + it.month - 1) % step == 0)
    .map(month => month.first_day())
    .filter(date => 0.0 <= @day_edge(date.day_number()) <= 90.0)
  if ticks.is_empty() { [first] } else { ticks }
}
