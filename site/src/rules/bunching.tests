import ./samples { sample_group, sample_limits }

test "each band ends exactly on its share of the limit" {
  orders = sample_group([
    (0, 500), (0, 500.01), (0, 900), (0, 900.01), (0, 999.99), (0, 1000),
    (0, 1000.01), (0, 1100), (0, 1100.01), (0, 1500), (0, 1500.01),
  ]).orders
  found = measure(orders, :head, sample_limits)
  expect found.counts == [1, 0, 0, 0, 0, 0, 0, 1, 1, 2, 1, 1, 1, 0, 0, 0, 0, 0, 0, 1]
  expect (found.just_under, found.just_over) == (3, 2)
}

test "an amount is measured against the limit on its own date" {
  orders = sample_group([(99, 990), (100, 990), (100, 2990), (200, 2990), (200, 2100)]).orders
  found = measure(orders, :head, sample_limits)
  expect (found.just_under, found.just_over) == (2, 1)
}

fn strength_of(just_under: Size, just_over: Size) -> Strength {
  Bunching { counts: [], just_under, just_over }.strength()
}

test "bunching takes a surplus under the limit that chance would seldom give" {
  expect strength_of(0, 0) == :unclear
  expect strength_of(3, 0) == :unclear
  expect strength_of(10, 90) == :unclear
  expect strength_of(59, 41) == :unclear
  expect strength_of(60, 40) == :possible
  expect strength_of(64, 36) == :possible
  expect strength_of(65, 35) == :strong
}
