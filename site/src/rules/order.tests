import ./samples { sample }

test "tax is rounded to the nearest cent, and a half goes up" {
  expect sample(1, 0, 1000).gross() == 1190
  expect sample(1, 0, 0.50).gross() == 0.60
  expect sample(1, 0, 0.02).gross() == 0.02
  expect Order { ..sample(1, 0, 99.99), vat_percent: 7 }.gross() == 106.99
}

expect Order { ..sample(1, 0, 1000), vat_percent: none }.gross() is none
