// If a limit didn't affect what people order, amounts would thin out smoothly across it. They're
// measured as shares of the limit on their own date, so that years with different limits can be
// counted together.
import ./limits { Level, Limits }
import ./order { Order }

pub const band_percent = 5

// This band has the orders that are over 95% of the limit, up to and including the limit itself.
pub const limit_band = 20

// The bands that are counted reach from just over half of the limit to one and a half times it.
pub const first_band = 11
pub const last_band = 30
pub const band_count = last_band - first_band + 1

pub fn band_of(order: Order, level: Level, limits: Limits) -> Int {
  spec limit = limits.on(order.day, level).units
  claim (result - 1) * 5 * limit < order.net.units * 100 <= result * 5 * limit

  // Rounding never puts an order on the wrong side of its limit.
  claim (result <= limit_band) == limits.allows(order, level)

  (order.net.units * limit_band).ceil_div(limits.on(order.day, level).units)
}

// "Just" means within a tenth of the limit.
pub fn is_just_under(band: Int) -> Bool { limit_band - 2 < band <= limit_band }

pub fn is_just_over(band: Int) -> Bool { limit_band < band <= limit_band + 2 }

// `counts` has the number of orders in each band, from `first_band` on. `further_under` is of the
// tenth below those just under.
pub data Bunching { counts: List<Size>, further_under: Size, just_under: Size, just_over: Size }

// The order is over `low` percent of the limit on its date, and at most `high` percent.
pub spec fn lies_between(order: Order, low: Int, high: Int, level: Level, limits: Limits) -> Bool {
  limit = limits.on(order.day, level).units
  low * limit < order.net.units * 100 <= high * limit
}

pub fn measure(orders: [Order], level: Level, limits: Limits) -> Bunching {
  claim result.further_under == orders.count(order => lies_between(order, 80, 90, level, limits))
  claim result.just_under == orders.count(order => lies_between(order, 90, 100, level, limits))
  claim result.just_over == orders.count(order => lies_between(order, 100, 110, level, limits))
  claim result.counts.size == 20
  claim every at, count in result.counts {
    count == orders.count(order => lies_between(order, 50 + 5 * at, 55 + 5 * at, level, limits))
  }

  bands = orders.map(order => band_of(order, level, limits))
  Bunching {
    counts: List.filled_by(band_count, at => bands.count(band => band == first_band + at)),
    further_under: bands.count(band => limit_band - 4 < band <= limit_band - 2),
    just_under: bands.count(is_just_under),
    just_over: bands.count(is_just_over),
  }
}

pub table Strength | label: Str {
  unclear          | "No clear bunching"
  possible         | "Possible bunching"
  strong           | "Strong bunching"
}

// This is a sign test. If each order were as likely to fall on either side, the surplus would have
// a standard deviation of the square root of their number. We ask for two of those, or three.
pub fn Bunching.strength(self) -> Strength {
  // Bunching is never reported unless there are more orders under the limit than over it.
  claim result == :unclear or @just_under >= @just_over + 4

  // Nor is a plain heap under the limit ever missed.
  claim if @just_under >= 20 and @just_under >= 4 * @just_over { result == :strong }

  // Orders thin out as amounts rise, and among many that alone gives a surplus.
  if @just_under <= @further_under and @just_under < 2 * @just_over { return :unclear }

  surplus = Int(@just_under) - @just_over
  near = Int(@just_under) + @just_over
  if surplus <= 0 or surplus * surplus < 4 * near { return :unclear }
  if surplus * surplus < 9 * near { :possible } else { :strong }
}

// Orders that thin out toward a limit, and don't at least halve across it, are never reported.
pub proof fn thinning_out_is_not_bunching(orders: [Order], level: Level, limits: Limits) {
  spec below = orders.count(order => lies_between(order, 80, 90, level, limits))
  spec under = orders.count(order => lies_between(order, 90, 100, level, limits))
  spec over = orders.count(order => lies_between(order, 100, 110, level, limits))
  claim if below >= under and 2 * over > under {
    measure(orders, level, limits).strength() == :unclear
  }
}
