import ./samples { sample, sample_town }

const small_town = Town {
  ..sample_town,
  orders: [
    sample(1, 0, 900),
    Order { ..sample(2, 1, 300), department: :parks },
    Order { ..sample(3, 0, 4000), supplier: :roth },
    Order { ..sample(4, 1, 4000), supplier: :roth },
    sample(5, 550, 700),
  ],
}

fn drawn(filter: Filter, selected: Order?) -> List<Text> {
  groups = group_orders(small_town.orders, small_town.contracts, 7)
  find_lanes(small_town, groups, filter, selected).map(lane => {
    orders = lane.groups.flat_map(group => group.orders) + lane.contracted
    "{lane.supplier.name} {lane.total_in_runs()}: {orders.map(order => "{order.id}").join(" ")}"
  })
}

test "lanes are sorted by the money in their runs" {
  expect drawn(Filter {}, none) == ["roth 8000.00: 3 4", "brandt 1200.00: 1 2 5"]
}

test "a filter keeps or drops whole groups" {
  expect drawn(Filter { department: :parks }, none) == ["brandt 1200.00: 1 2"]
  expect drawn(Filter { department: :fire }, none).is_empty()
}

test "the selected order's group is drawn though none of it matches" {
  expect drawn(Filter { department: :fire }, small_town.orders[3]) == ["roth 8000.00: 3 4"]
  expect drawn(Filter { department: :fire }, small_town.orders[4]) == ["brandt 0.00: 5"]
}
