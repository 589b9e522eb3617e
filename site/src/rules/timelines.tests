import ./samples { sample, sample_town }

const small_town = Town {
  ..sample_town,
  orders: [
    sample(1, 0, 900),
    Order { ..sample(2, 1, 300), department: "Parks" },
    Order { ..sample(3, 0, 4000), supplier: "Roth" },
    Order { ..sample(4, 1, 4000), supplier: "Roth" },
    sample(5, 550, 700),
  ],
}

fn drawn(filter: Filter, selected: Order?) -> List<Text> {
  groups = group_orders(small_town.orders, small_town.contracts, 7)
  find_lanes(small_town, groups, filter, selected).map(lane => {
    orders = lane.groups.flat_map(group => group.orders) + lane.contracted
    "{lane.supplier} {lane.total_in_runs()}: {orders.map(order => "{order.id}").join(" ")}"
  })
}

test "lanes are sorted by the money in their runs" {
  expect drawn(Filter {}, none) == ["Roth 8000.00: 3 4", "Brandt 1200.00: 1 2 5"]
}

test "lanes with the same money in runs are in the town's order" {
  town = Town { ..small_town, suppliers: ["Roth", "Brandt"] }
  lanes = find_lanes(town, group_orders(town.orders, town.contracts, 0), Filter {}, none)
  expect lanes.map(lane => lane.supplier) == ["Roth", "Brandt"]
}

test "a filter keeps or drops whole groups" {
  expect drawn(Filter { department: "Parks" }, none) == ["Brandt 1200.00: 1 2"]
  expect drawn(Filter { department: "Fire" }, none).is_empty()
}

test "the selected order's group is drawn though none of it matches" {
  expect drawn(Filter { department: "Fire" }, small_town.orders[3]) == ["Roth 8000.00: 3 4"]
  expect drawn(Filter { department: "Fire" }, small_town.orders[4]) == ["Brandt 0.00: 5"]
}
