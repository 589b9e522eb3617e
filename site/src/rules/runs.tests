import ./order { Day, Price }
import ./samples { sample_group, sample_limits }

fn verdict(orders: [(Day, Price)]) -> Text {
  run = find_run(sample_group(orders), sample_limits) else return "no run"
  "{run.total()} passes {run.limit(sample_limits)} at order {run.tipping_order().id}"
}

test "a total that's exactly at the limit isn't a run, and one cent more is" {
  expect verdict([(0, 500), (1, 500)]) == "no run"
  expect verdict([(0, 500), (1, 500.01)]) == "1000.01 passes 1000.00 at order 2"
  expect verdict([(0, 1000), (0, 0.01)]) == "1000.01 passes 1000.00 at order 2"
}

test "orders that only pass the limit with tax aren't a run" {
  expect verdict([(0, 490), (1, 490)]) == "no run"
}

test "a single order is never a run" {
  expect verdict([(0, 1000)]) == "no run"
  expect verdict([(0, 90_000)]) == "no run"
}

test "the highest limit that's passed is the one reported" {
  expect verdict([(0, 4900), (1, 4900), (2, 4900)]) == "14700.00 passes 5000.00 at order 2"
  expect verdict([(0, 4900), (1, 4900), (2, 4900), (3, 900)])
    == "15600.00 passes 15000.00 at order 4"
}

test "an order that needed the approval neither counts nor hides the others" {
  expect verdict([(0, 2000), (1, 900)]) == "no run"
  expect verdict([(0, 900), (1, 2000), (2, 900)]) == "1800.00 passes 1000.00 at order 3"
}

test "when a limit changes during a group, each order meets the one of its own day" {
  expect verdict([(99, 990), (100, 990)]) == "no run"
  expect verdict([(98, 990), (99, 990), (100, 990)]) == "2970.00 passes 1000.00 at order 2"
  expect verdict([(198, 2500), (199, 400)]) == "no run"
  expect verdict([(199, 2500), (200, 400)]) == "2900.00 passes 2000.00 at order 2"
}

test "a run tips at the first order that's past the limit, whatever the limit does afterward" {
  expect verdict([(198, 1900), (199, 1900), (200, 1900)]) == "5700.00 passes 3000.00 at order 2"
  expect verdict([(98, 990), (99, 990), (100, 990), (101, 990)])
    == "3960.00 passes 1000.00 at order 2"
}
