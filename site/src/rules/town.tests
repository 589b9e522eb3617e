import ./limits { Change }
import ./order { Price }
import ./samples { sample_limits, sample_town }

// Each change is a day of the records, counted from 0, and the department head's new limit.
fn periods_with(changes: [(Int, Price)]) -> List<Text> {
  limits = Limits {
    first: sample_limits.first,
    changes: changes.map(((day, head)) => Change {
      from: day,
      ladder: Ladder { ..sample_limits.first, head },
    }),
  }

  Town { ..sample_town, limits }.periods()
    .map(period => "{period.from} to {period.to}: {period.ladder.head}")
}

expect periods_with([]) == ["0 to 729: 1000.00"]

test "a period ends on the day before the next change" {
  expect periods_with([(1, 2000), (729, 3000)])
    == ["0 to 0: 1000.00", "1 to 728: 2000.00", "729 to 729: 3000.00"]
}

test "a change that's outside the records, or on their first day, makes no period of its own" {
  expect periods_with([(-400, 2000), (-1, 3000)]) == ["0 to 729: 3000.00"]
  expect periods_with([(0, 2000)]) == ["0 to 729: 2000.00"]
  expect periods_with([(730, 2000)]) == ["0 to 729: 1000.00"]
}
