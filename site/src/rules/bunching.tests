import ./samples { sample_group, sample_limits }

test "each band ends exactly on its share of the limit" {
  orders = sample_group([
    (0, 500), (0, 500.01), (0, 900), (0, 900.01), (0, 999.99), (0, 1000),
    (0, 1000.01), (0, 1100), (0, 1100.01), (0, 1500), (0, 1500.01),
  ]).orders
  found = measure(orders, :head, sample_limits)
  expect found.counts == [1, 0, 0, 0, 0, 0, 0, 1, 1, 2, 1, 1, 1, 0, 0, 0, 0, 0, 0, 1]
  expect (found.just_under, found.just_over) == (3, 2)
}

test "the tenth below those just under is over 80% of the limit, up to and including 90%" {
  orders =
    sample_group([(0, 800), (0, 800.01), (0, 900), (0, 900.01), (100, 850), (100, 2500)]).orders
  expect measure(orders, :head, sample_limits).further_under == 3
}

test "an amount is measured against the limit on its own date" {
  orders = sample_group([(99, 990), (100, 990), (100, 2990), (200, 2990), (200, 2100)]).orders
  found = measure(orders, :head, sample_limits)
  expect (found.just_under, found.just_over) == (2, 1)
}

fn strength_of(just_under: Size, just_over: Size, further_under: Size = 0) -> Strength {
  Bunching { counts: [], further_under, just_under, just_over }.strength()
}

test "bunching takes a surplus under the limit that chance would seldom give" {
  expect strength_of(0, 0) == :unclear
  expect strength_of(3, 0) == :unclear
  expect strength_of(10, 90) == :unclear
  expect strength_of(59, 41) == :unclear
  expect strength_of(60, 40) == :possible
  expect strength_of(64, 36) == :possible
  expect strength_of(65, 35) == :strong
}

test "a heap, or a fall by half, has the same strength whatever else lies below it" (
  under: u8,
  over: u8,
  further_under: u8,
) {
  is_ruled_out = under <= further_under and 2 * Int(over) > under
  expect strength_of(under, over, further_under)
    == if is_ruled_out { :unclear } else { strength_of(under, over) }
}
