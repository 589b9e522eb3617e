// A filter chooses what's shown. It's applied after grouping, so it can't make, cut or break a run.
import ./bunching { band_of, lies_between }
import ./contracts { is_under_contract }
import ./groups { Group }
import ./limits { Level }
import ./order { Euros, Order }
import ./town { Town }

pub type Bound = Euros where it >= 0, "An amount can't be negative."

// Both ends of a range are included. Bands are shares of the limit on each order's own date. Like
// the histograms that they're brushed on, they leave out the orders under a contract.
pub type AmountRange =
  | everything
  | euros(low: Bound?, high: Bound?)
  | bands(level: Level, low: Int, high: Int)

pub data Filter { department: Text? = none, amounts: AmountRange = :everything }

spec fn is_brushed(order: Order, amounts: AmountRange, town: Town) -> Bool {
  match amounts {
    :everything => true
    :euros(low, high) => not (low is some(least) and order.net < least)
      and not (high is some(most) and order.net > most)
    :bands(level, low, high) => not is_under_contract(order, town.contracts)
      and lies_between(order, 5 * (low - 1), 5 * high, level, town.limits)
  }
}

pub fn Filter.matches(self, order: Order, town: Town) -> Bool {
  claim result
    == ((@department is none or @department == order.department)
      and is_brushed(order, @amounts, town))

  if @department is some(department) and order.department != department { return false }

  match @amounts {
    :everything => true
    :euros(low, high) => (low else order.net) <= order.net <= (high else order.net)
    :bands(level, low, high) => low <= band_of(order, level, town.limits) <= high
      and not is_under_contract(order, town.contracts)
  }
}

// One matching order is enough to show its whole group.
pub fn Filter.touches(self, group: Group, town: Town) -> Bool {
  claim result == any order in group.orders { @matches(order, town) }

  group.orders.any(order => @matches(order, town))
}
