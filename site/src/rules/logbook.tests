import ./samples { sample_group, sample_run }

fn date(text: Str) -> time.Date { time.Date.parse(text) else panic("that's a date") }

test "a decision counts in its own month of its own year, and a note doesn't count" {
  group = sample_group([(0, 900), (1, 900)])
  var book = Logbook {}
  book.write_note(group, "Asked")
  expect book.done_in_month(date("2027-01-31")) == 0

  book.add_step(group, Step { outcome: :explained, on: date("2027-01-31") })
  expect book.done_in_month(date("2027-01-01")) == 1
  expect book.done_in_month(date("2027-02-01")) == 0
  expect book.done_in_month(date("2028-01-31")) == 0

  book.add_step(group, Step { outcome: :reopened, on: date("2027-01-31") })
  expect book.done_in_month(date("2027-01-01")) == 0
  expect book.review_of(group).note == "Asked" and book.review_of(group).decision() is none
}

test "a decision about a group says nothing about a longer or a shorter one" {
  runs = [2, 3, 4].map(size => sample_run(List.filled(size, (0, 900))))
  var book = Logbook()
  book.add_step(runs[1].group, Step { outcome: :explained, on: date("2027-01-08") })

  plan = book.plan(runs, date("2027-01-08"))
  expect plan.reviewed == [runs[1]] and plan.this_month == [runs[0], runs[2]]
  expect runs.map(run => book.overlapping(run.group).size) == [1, 0, 1]
}

test "a month that already has more decisions than room proposes nothing" {
  runs = [2, 3, 4].map(size => sample_run(List.filled(size, (0, 900))))
  var book = Logbook { reviews_a_month: 1 }
  for run in runs[..2] {
    book.add_step(run.group, Step { outcome: :referred, on: date("2027-01-08") })
  }

  plan = book.plan(runs, date("2027-01-08"))
  expect plan.this_month.is_empty() and plan.waiting == [runs[2]]
}

test "only the last step stands, even if the clock has gone back, and clearing a note keeps them" {
  group = sample_group([(0, 900), (1, 900)])
  steps: List<Step> = [
    Step { outcome: :explained, on: date("2027-04-02") },
    Step { outcome: :reopened, on: date("2027-04-02") },
    Step { outcome: :referred, on: date("2027-03-01") },
  ]
  var book = Logbook()
  for step in steps {
    book.add_step(group, step)
    book.write_note(group, "")
  }

  expect book.review_of(group).history == steps and book.review_of(group).decision() == steps[2]
  expect book.done_in_month(date("2027-03-31")) == 1 and book.done_in_month(date("2027-04-02")) == 0
}
