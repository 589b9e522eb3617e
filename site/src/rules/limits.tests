import ./samples { sample, sample_limits }

test "a change is in force from its own day until the day before the next" {
  days: List<Day> = [-500, 99, 100, 199, 200, 900_000]
  expect days.map(day => "{sample_limits.on(day, :head)}")
    == ["1000.00", "1000.00", "3000.00", "3000.00", "2000.00", "2000.00"]
}

test "an order at the limit needs no approval, and one cent more does" {
  expect sample_limits.approval_for(sample(1, 0, 1000.00)) is none
  expect sample_limits.approval_for(sample(1, 0, 1000.01)) == :head
  expect sample_limits.approval_for(sample(1, 0, 5000.00)) == :head
  expect sample_limits.approval_for(sample(1, 0, 5000.01)) == :treasurer
  expect sample_limits.approval_for(sample(1, 0, 15_000.00)) == :treasurer
  expect sample_limits.approval_for(sample(1, 0, 15_000.01)) == :council
}

test "the same amount is judged differently on either side of a change" {
  expect sample_limits.approval_for(sample(1, 99, 2500)) == :head
  expect sample_limits.approval_for(sample(1, 100, 2500)) is none
  expect sample_limits.approval_for(sample(1, 200, 2500)) == :head
}
