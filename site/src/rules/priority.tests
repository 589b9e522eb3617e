import ./samples { sample_limits, sample_run }

fn points(run: Run) -> List<Int> { Signal.all.map(signal => signal.points(run, sample_limits)) }

test "orders at the highest limit, on one day and from one buyer, get full points" {
  expect score(sample_run([(0, 15_000), (0, 15_000)]), sample_limits) == 100
}

test "each signal gives a share of its points" {
  var run = sample_run([(0, 950), (4, 900), (8, 100)])
  run.parts[0].buyer = "T. Winkler"
  expect points(run) == [13, 10, 11, 7]
  expect points(sample_run([(0, 3000), (40, 3000)])) == [0, 20, 0, 15]
}

test "runs are ranked by score, and then by total" {
  runs = [
    sample_run([(0, 600), (0, 600)]),
    sample_run([(0, 700), (0, 700)]),
    sample_run([(0, 990), (0, 20)]),
  ]
  expect rank(runs, sample_limits).map(run => "{run.total()}") == ["1010.00", "1400.00", "1200.00"]
}
