import ./samples { sample_group }

fn date(text: Str) -> time.Date { time.Date.parse(text) else panic("that's a date") }

test "a decision counts in its own month of its own year, and a note doesn't count" {
  group = sample_group([(0, 900), (1, 900)])
  var book = Logbook {}
  book.write_note(group, "Asked")
  expect book.done_in_month(date("2027-01-31")) == 0

  book.decide(group, Decision { verdict: :explained, on: date("2027-01-31") })
  expect book.done_in_month(date("2027-01-01")) == 1
  expect book.done_in_month(date("2027-02-01")) == 0
  expect book.done_in_month(date("2028-01-31")) == 0

  book.decide(group, none)
  expect book.review_of(group) == Review { order_ids: [1, 2], note: "Asked" }
}
