import ./contracts { Contract }
import ./limits { Ladder, Level, Limits }
import ./order { Day, Order }

pub data Department { key name: Text, german: Text? = none }

// The records cover the days from `first_day` to `last_day`. The departments and the suppliers are
// in the order that the page lists them in.
pub data Town {
  name: Text,
  first_day: Day,
  last_day: Day,
  limits: Limits,
  contracts: List<Contract>,
  orders: List<Order>,
  departments: List<Department>,
  suppliers: List<Text>,
} where first_day <= last_day

// A stretch of the records during which the limits stayed the same.
pub data Period { key from: Day, to: Day, ladder: Ladder }

spec fn is_in_force(period: Period, limits: Limits) -> Bool {
  every day: Day {
    every level: Level {
      if period.from <= day <= period.to { period.ladder.at(level) == limits.on(day, level) }
    }
  }
}

pub fn Town.periods(self) -> List<Period> {
  // The periods cover the records from end to end, with no day left out or given twice.
  claim result.first()?.from == @first_day and result.last()?.to == @last_day
  claim every period in result { period.from <= period.to }
  claim every at in 1..result.size { result[at].from == result[at - 1].to + 1 }

  // The limit that's drawn and listed for a day is the one that judges that day's orders.
  claim every period in result { is_in_force(period, @limits) }

  var periods = List<Period>(), from = @first_day, ladder = @limits.first
  for at, change in @limits.changes {
    // The finished periods are right, and the open one has the latest change's limits.
    invariant every period in periods { is_in_force(period, @limits) }
    invariant ladder == if at == 0 { @limits.first } else { @limits.changes[at - 1].ladder }
    invariant at == 0 or @limits.changes[at - 1].from <= from

    if change.from > @last_day { break }
    if change.from > from {
      periods.push(Period { from, to: change.from - 1, ladder })
      from = change.from
    }

    ladder = change.ladder
  }

  periods.push(Period { from, to: @last_day, ladder })
  periods
}
