// The random choices that the town's orders are made from.
import random { Rng }
import time
import ./names { Department }
import ../rules/order { Day, Euros, Order, Price }
import ./needs { Need, buyers_in, sites_of }

// The records cover 1 January 2025 to 31 December 2026.
pub const first_day: Day = 20_089
pub const last_day: Day = 20_818

pub fn pick<T: Copy>(edit rng: Rng, choices: [T]) -> T {
  rng.choice(choices) else panic("there's always something to choose from")
}

// Moves a Saturday or a Sunday on to Monday.
pub fn workday(day: Day) -> Day {
  weekday = time.Date.from_day_number(day).weekday()
  if weekday > 5 { day + 8 - weekday } else { day }
}

// A workday that has about `room` more days of records after it.
pub fn any_workday(edit rng: Rng, room: Int = 0) -> Day {
  workday(rng.between(first_day, last_day - room))
}

// A price from `low` to `high` percent of a limit. People who aim at a price often round it.
pub fn share_of(edit rng: Rng, limit: Price, low: Int, high: Int) -> Price {
  cents = rng.between(limit.units * low / 100, limit.units * high / 100)
  Euros.units(if rng.chance(0.4) { (cents + 500) / 1000 * 1000 } else { cents })
}

pub fn ordinary_order(edit rng: Rng, need: Need, department: Department, day: Day) -> Order {
  cents = F64(need.usual_euros * 100) * (0.7 * rng.normal()).exp()
  if not (10_000.0 <= cents <= 9_000_000.0) {
    return ordinary_order(edit rng, need, department, day)
  }

  Order {
    id: 0,
    day,
    supplier: need.supplier.label,
    purpose: need.purpose.label,
    department: department.label,
    buyer: pick(edit rng, buyers_in(department)),
    site: pick(edit rng, sites_of(department)),
    net: Euros.units(cents.to_int_clamped(10_000, 9_000_000)),
    vat_percent: if need.purpose is :planting | :catering { 7 } else { 19 },
    is_urgent: false,
  }
}
