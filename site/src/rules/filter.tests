import ./samples { sample, sample_group, sample_town }

fn matching_ids(filter: Filter, orders: [Order]) -> List<Int> {
  orders.filter(order => filter.matches(order, sample_town)).map(order => order.id)
}

test "a range of euros includes both ends, and either may be left open" {
  orders = sample_group([(0, 99.99), (0, 100), (0, 200), (0, 200.01)]).orders
  expect matching_ids(Filter { amounts: :euros(100, 200) }, orders) == [2, 3]
  expect matching_ids(Filter { amounts: :euros(none, 200) }, orders) == [1, 2, 3]
  expect matching_ids(Filter { amounts: :euros(100, none) }, orders) == [2, 3, 4]
}

test "a range of bands follows the limit as it changes" {
  orders = sample_group([(0, 900), (0, 1000), (0, 1000.01), (100, 1000), (100, 2800)]).orders
  expect matching_ids(Filter { amounts: :bands(:head, 19, 20) }, orders) == [2, 5]
}

test "the department and the amount have to match in the same order" {
  group = Group { orders: [sample(1, 0, 150), Order { ..sample(2, 0, 900), department: "Parks" }] }
  expect Filter { department: "Parks" }.touches(group, sample_town)
  expect Filter { amounts: :euros(100, 200) }.touches(group, sample_town)
  expect not Filter { department: "Parks", amounts: :euros(100, 200) }.touches(group, sample_town)
}

test "an order under a contract is in a range of euros, but in no band" {
  orders = [sample(1, 500, 2000)]
  expect matching_ids(Filter { amounts: :euros(2000, 2000) }, orders) == [1]
  expect matching_ids(Filter { amounts: :bands(:head, 19, 20) }, orders).is_empty()
}
