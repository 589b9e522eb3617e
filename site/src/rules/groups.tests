import ./samples { sample, sample_contract }

fn ids(groups: [Group]) -> List<Text> {
  groups.map(group => group.orders.map(order => "{order.id}").join(" "))
}

expect group_orders([], [], 14).is_empty()

test "orders are joined up to the gap, and not a day beyond it" {
  orders = [sample(3, 28, 10), sample(1, 0, 10), sample(4, 43, 10), sample(2, 14, 10)]
  expect ids(group_orders(orders, [], 13)) == ["1", "2", "3", "4"]
  expect ids(group_orders(orders, [], 14)) == ["1 2 3", "4"]
  expect ids(group_orders(orders, [], 15)) == ["1 2 3 4"]
}

test "another supplier or purpose makes another group, but another department doesn't" {
  orders = [
    sample(1, 0, 10),
    Order { ..sample(2, 1, 10), purpose: "Tiling" },
    Order { ..sample(3, 2, 10), supplier: "Roth" },
    Order { ..sample(4, 3, 10), department: "Schools" },
  ]
  expect ids(group_orders(orders, [], 14)) == ["1 4", "2", "3"]
}

test "a contract covers its first and last day, and only its own supplier and purpose" {
  orders = [
    sample(1, 9, 10),
    sample(2, 10, 10),
    sample(3, 20, 10),
    sample(4, 21, 10),
    Order { ..sample(5, 15, 10), purpose: "Tiling" },
    Order { ..sample(6, 15, 10), supplier: "Roth" },
  ]

  // Orders 2 and 3 would have linked 1 to 4.
  expect ids(group_orders(orders, [sample_contract(10, 20)], 10)) == ["1", "4", "5", "6"]
}
