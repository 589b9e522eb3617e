// A name has one spelling in a town. It keeps the one that the town's orders have, so that no load
// alters how an order is shown. A new name is spelled as in its earliest order, wherever that is in
// the file.
import ./files { Details, Orders }
import ./names { key_of }

// They differ in nothing but how their names are spelled.
pub spec fn is_same_order(one: Details, other: Details) -> Bool {
  (one.day, one.net, one.is_urgent) == (other.day, other.net, other.is_urgent)
    and key_of(one.supplier) == key_of(other.supplier)
    and key_of(one.purpose) == key_of(other.purpose)
    and key_of(one.department) == key_of(other.department)
    and key_of(one.buyer) == key_of(other.buyer)
    and key_of(one.site) == key_of(other.site)
}

// Gives `orders` those spellings, in a town that already has the orders `known`.
pub fn respelled(orders: Orders, known: Orders) -> Orders {
  claim result.size == orders.size
  claim every id, _ in result { orders.has(id) }
  claim every id, given in orders { result.get(id) is some(it) and is_same_order(it, given) }

  var spellings = spellings_in(known), done = orders
  earliest_first = orders.map((id, order) => (order.day, id)).sorted()
  for (_, id) in earliest_first { done[id] = spellings.settle_order(orders[id]) }
  done
}

pub fn spellings_in(orders: Orders) -> Spellings {
  var spellings = Spellings {}
  for _, order in orders {
    for name in [order.supplier, order.purpose, order.department, order.buyer, order.site] {
      spellings.settle(name)
    }
  }

  spellings
}

// The spellings that have been settled so far. `seen` only saves working out a key.
pub type Spellings { by_key: Map<Text, Text> = Map(), seen: Map<Text, Text> = Map() }
  claim every key, spelling in @by_key { key_of(spelling) == key }
  claim every name, spelling in @seen { key_of(spelling) == key_of(name) }

// Gives the name's spelling. If it had none yet, it has this one from now on.
pub fn Spellings.settle(edit self, name: Str) -> ignorable Text {
  // No name is ever turned into another.
  claim key_of(result) == key_of(name)

  if @seen.get(name) is some(spelling) { return spelling }

  spelling = copy @by_key.get_or_insert(key_of(name), name)
  @seen[name] = spelling
  spelling
}

fn Spellings.settle_order(edit self, order: Details) -> Details {
  claim is_same_order(result, order)

  Details {
    ..order,
    supplier: @settle(order.supplier),
    purpose: @settle(order.purpose),
    department: @settle(order.department),
    buyer: @settle(order.buyer),
    site: @settle(order.site),
  }
}
