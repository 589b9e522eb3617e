import ./order { Day, Order }

// A framework contract was approved as a whole, so the orders under it may be of any size.
pub data Contract { key number: Text, supplier: Text, purpose: Text, first_day: Day, last_day: Day }

pub fn Contract.is_for(self, order: Order) -> Bool {
  @supplier == order.supplier and @purpose == order.purpose
}

pub fn Contract.covers(self, order: Order) -> Bool {
  @is_for(order) and @first_day <= order.day <= @last_day
}

pub fn is_under_contract(order: Order, contracts: [Contract]) -> Bool {
  claim result == any contract in contracts {
    contract.supplier == order.supplier
      and contract.purpose == order.purpose
      and not (order.day < contract.first_day or order.day > contract.last_day)
  }

  contracts.any(contract => contract.covers(order))
}
