import ./samples { sample_group, sample_run }

fn date(text: Str) -> time.Date { time.Date.parse(text) else panic("that's a date") }

test "a decision counts in its own month of its own year, and a note doesn't count" {
  group = sample_group([(0, 900), (1, 900)])
  var book = Logbook {}
  book.write_note(group, "Asked")
  expect book.done_in_month(date("2027-01-31")) == 0

  book.decide(group, Decision { verdict: :explained, on: date("2027-01-31") })
  expect book.done_in_month(date("2027-01-01")) == 1
  expect book.done_in_month(date("2027-02-01")) == 0
  expect book.done_in_month(date("2028-01-31")) == 0

  book.decide(group, none)
  expect book.review_of(group) == Review { order_ids: [1, 2], note: "Asked" }
}

test "a decision about a group says nothing about a longer or a shorter one" {
  runs = [2, 3, 4].map(size => sample_run(List.filled(size, (0, 900))))
  var book = Logbook()
  book.decide(runs[1].group, Decision { verdict: :explained, on: date("2027-01-08") })

  plan = book.plan(runs, date("2027-01-08"))
  expect plan.reviewed == [runs[1]] and plan.this_month == [runs[0], runs[2]]
  expect runs.map(run => book.overlapping(run.group).size) == [1, 0, 1]
}

test "a month that already has more decisions than room proposes nothing" {
  runs = [2, 3, 4].map(size => sample_run(List.filled(size, (0, 900))))
  var book = Logbook { reviews_a_month: 1 }
  for run in runs[..2] {
    book.decide(run.group, Decision { verdict: :referred, on: date("2027-01-08") })
  }

  plan = book.plan(runs, date("2027-01-08"))
  expect plan.this_month.is_empty() and plan.waiting == [runs[2]]
}
