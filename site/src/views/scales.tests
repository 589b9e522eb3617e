import ../invent/invent { invent_town, town_names }
import ../rules/order { Price }
import ../rules/samples { sample, sample_town }

const invented = Axes { first_day: 20_089, last_day: 20_818, lowest: 100, highest: 100_000 }

expect [0.0, 50.0, 140.0].map(depth => invented.amount_at(depth)) == [100_000, 3200, 100]
expect invented.amount_at(invented.amount_depth(7500)) == 7500
expect invented.amount_ticks() == [100, 1000, 10_000, 100_000]

test "every invented town has the same axes" {
  expect axes_of(invent_town(each(0..town_names.size))) == invented
}

fn amount_axis(nets: [Price]) -> (Euros, Euros) {
  axes = axes_of(Town { ..sample_town, orders: nets.map(net => sample(1, 0, net)) })
  (axes.lowest, axes.highest)
}

test "the amount axis takes in the orders and the limits" {
  expect amount_axis([]) == (1000, 100_000) and amount_axis([100, 100_000]) == (100, 100_000)
  expect amount_axis([99.99, 100_000.01]) == (10, 1_000_000)
  expect amount_axis([0.01, 999_999_999.99]) == (0.01, 1_000_000_000)
}

fn ticks(first: Str, last: Str) -> Text {
  [some(from), some(to)] = [time.Date.parse(first), time.Date.parse(last)] else panic("two dates")
  Axes { ..invented, first_day: from.day_number(), last_day: to.day_number() }.date_ticks()
    .map(date => "{date}")
    .join(" ")
}

test "the ticks fall on whole months, quarters or years" {
  expect invented.date_ticks().map(date => date.month) == [1, 4, 7, 10, 1, 4, 7, 10]
  expect ticks("2026-02-01", "2026-03-31") == "2026-02-01 2026-03-01"
  expect ticks("2024-11-01", "2027-02-28") == "2025-01-01 2025-07-01 2026-01-01 2026-07-01"
  expect ticks("2026-02-10", "2026-02-28") == "2026-02-10"
}

test "any stretch of this century has one to eight ticks" (start: u16, length: u16) {
  first_day = 10_957 + Int(start) % 36_525
  axes = Axes { ..invented, first_day, last_day: min(first_day + length, 47_481) }
  expect 1 <= axes.date_ticks().size <= 8
}
