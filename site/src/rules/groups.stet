// Orders belong together if they go to one supplier, for one purpose, close together in time.
import ./contracts { Contract, is_under_contract }
import ./order { Order }

// The most days that may lie between one order of a group and the next.
pub type Gap = Int where 0 <= it <= 60

pub data Group { orders: List<Order> } where orders.size > 0

pub fn Group.first(self) -> read Order { @orders[0] }

pub fn Group.last(self) -> read Order { @orders[@orders.size - 1] }

pub spec fn are_related(a: Order, b: Order, gap: Gap) -> Bool {
  a.supplier == b.supplier and a.purpose == b.purpose and -gap <= a.day - b.day <= gap
}

// The orders are in date order, and each is related to the one before.
pub spec fn is_chain(orders: [Order], gap: Gap) -> Bool {
  every at in 1..orders.size {
    orders[at - 1].day <= orders[at].day and are_related(orders[at - 1], orders[at], gap)
  }
}

// No order is related to one in another group, so each group is whole.
pub spec fn are_whole(groups: [Group], gap: Gap) -> Bool {
  every later in 0..groups.size {
    every earlier in 0..later {
      every a in groups[earlier].orders {
        every b in groups[later].orders { not are_related(a, b, gap) }
      }
    }
  }
}

pub fn group_orders(orders: [Order], contracts: [Contract], gap: Gap) -> List<Group> {
  claim is_permutation(
    result.flat_map(group => group.orders),
    orders.filter(order => not is_under_contract(order, contracts)),
  )
  claim every group in result {
    every order in group.orders { not is_under_contract(order, contracts) }
  }

  claim every group in result { is_chain(group.orders, gap) }
  claim are_whole(result, gap)

  var free = orders.filter(order => not is_under_contract(order, contracts))
  free.sort_by(order => (order.supplier[..], order.purpose[..], order.day, order.id))

  cut_into_groups(free, gap)
}

spec fn is_no_later(a: Order, b: Order) -> Bool {
  (a.supplier[..], a.purpose[..], a.day) <= (b.supplier[..], b.purpose[..], b.day)
}

// Sorting has put each group's orders side by side, so it's enough to compare neighbors.
fn cut_into_groups(sorted: [Order], gap: Gap) -> List<Group> {
  proved require every later in 0..sorted.size {
    every earlier in 0..later { is_no_later(sorted[earlier], sorted[later]) }
  }

  claim result.flat_map(group => group.orders) == sorted
  claim every group in result { is_chain(group.orders, gap) }
  claim are_whole(result, gap)

  var groups = List<Group>(), start = 0
  for at, order in sorted {
    invariant groups.flat_map(group => group.orders) == sorted[..start]
    invariant is_chain(sorted[start..min(at + 1, sorted.size)], gap)

    // A finished group is whole, because none of the orders still to come is related to it.
    invariant every group in groups {
      every done in group.orders {
        every rest in start..sorted.size { not are_related(done, sorted[rest], gap) }
      }
    }

    if at + 1 < sorted.size and follows(order, sorted[at + 1], gap) { continue }
    groups.push(Group { orders: sorted[start..at + 1] })
    start = at + 1
  }

  groups
}

fn follows(earlier: Order, later: Order, gap: Gap) -> Bool {
  earlier.supplier == later.supplier
    and earlier.purpose == later.purpose
    and later.day - earlier.day <= gap
}
