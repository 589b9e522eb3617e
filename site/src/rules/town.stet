import ./contracts { Contract }
import ./limits { Ladder, Limits }
import ./order { Day, Order }

// The records cover 1 January 2025 to 31 December 2026.
pub const first_day: Day = 20_089
pub const last_day: Day = 20_818

pub data Town { name: Text, limits: Limits, contracts: List<Contract>, orders: List<Order> }

// A stretch of the records during which the limits stayed the same.
pub data Period { key from: Day, to: Day, ladder: Ladder }

pub fn Town.periods(self) -> List<Period> {
  var periods: List<Period> = [Period { from: first_day, to: last_day, ladder: @limits.first }]
  for change in @limits.changes {
    periods[periods.size - 1].to = change.from - 1
    periods.push(Period { from: change.from, to: last_day, ladder: change.ladder })
  }

  periods
}
