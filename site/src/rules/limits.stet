// The town's approval limits, and how one order is judged against them.
import ./order { Day, Order, Price }

// Whose signature an order needs once it's over a limit, from the lowest limit to the highest.
pub table Level | approver: Str {
  head          | "Department head"
  treasurer     | "Treasurer"
  council       | "Council"
}

pub data Ladder { head: Price, treasurer: Price, council: Price } where head < treasurer < council

pub fn Ladder.at(self, level: Level) -> Price {
  claim result == [@head, @treasurer, @council][Int(level)]

  match level {
    :head => @head
    :treasurer => @treasurer
    :council => @council
  }
}

// A change is in force from the start of its day.
pub data Change { from: Day, ladder: Ladder }

pub data Limits { first: Ladder, changes: List<Change> }
  where every later in 0..changes.size {
    every earlier in 0..later { changes[earlier].from < changes[later].from }
  }

pub fn Limits.on(self, day: Day, level: Level) -> Price {
  // The first limits hold until there's a change, and each change holds until the next.
  claim if @changes.all(change => day < change.from) { result == @first.at(level) }
  claim every at, change in @changes {
    if change.from <= day and (at + 1 == @changes.size or day < @changes[at + 1].from) {
      result == change.ladder.at(level)
    }
  }

  latest = @changes.last_where(change => change.from <= day) else return @first.at(level)
  latest.ladder.at(level)
}

// The days after `from`, up to and including `to`, on which this level's limit moved.
pub fn Limits.moves(self, level: Level, from: Day, to: Day) -> List<Day> {
  claim every day in result { from < day <= to and @on(day, level) != @on(day - 1, level) }
  claim every day: Day {
    if result.is_empty() and from <= day <= to { @on(day, level) == @on(from, level) }
  }

  var days = List<Day>()
  for at, change in @changes {
    invariant every day: Day {
      if days.is_empty()
          and from <= day <= to
          and (at == @changes.size or day < @changes[at].from) {
        @on(day, level) == @on(from, level)
      }
    }

    if from < change.from <= to and change.ladder.at(level) != @on(change.from - 1, level) {
      days.push(change.from)
    }
  }

  days
}

// Whether an order can be placed without this level's approval. One that's exactly at the limit
// can.
pub fn Limits.allows(self, order: Order, level: Level) -> Bool {
  claim result == (order.net.units <= @on(order.day, level).units)

  order.net <= @on(order.day, level)
}

// The highest approval that an order needs when it's taken alone.
pub fn Limits.approval_for(self, order: Order) -> Level? {
  claim every level: Level {
    @allows(order, level) == not (result is some(needed) and Int(level) <= Int(needed))
  }

  Level.all.last_where(level => not @allows(order, level))
}

pub proof fn tax_never_matters(limits: Limits, order: Order, level: Level, vat_percent: u8?) {
  claim limits.allows(Order { ..order, vat_percent }, level) == limits.allows(order, level)
}

// The approval that an order needs by itself never depends on a later limit. A run can, since its
// total meets the limit of each later order's date.
pub proof fn later_change_never_matters(was: Limits, now: Limits, change: Change, order: Order) {
  require now.first == was.first and now.changes == was.changes + [change]
  require order.day < change.from
  claim every level: Level { now.allows(order, level) == was.allows(order, level) }
}
