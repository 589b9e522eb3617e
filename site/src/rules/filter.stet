// A filter chooses what's shown. It's applied after grouping, so it can't make, cut or break a run.
import ./bunching { band_of }
import ./groups { Group }
import ./limits { Level, Limits }
import ./names { Department }
import ./order { Euros, Order }

// Both ends of a range are included. Bands are shares of the limit on each order's own date.
pub type Amounts =
  | everything
  | euros(low: Euros?, high: Euros?)
  | bands(level: Level, low: Int, high: Int)

pub data Filter { department: Department? = none, amounts: Amounts = :everything }

pub fn Filter.matches(self, order: Order, limits: Limits) -> Bool {
  if @department is some(department) and order.department != department { return false }

  match @amounts {
    :everything => true
    :euros(low, high) => (low else order.net) <= order.net <= (high else order.net)
    :bands(level, low, high) => low <= band_of(order, level, limits) <= high
  }
}

// One matching order is enough to show its whole group.
pub fn Filter.touches(self, group: Group, limits: Limits) -> Bool {
  group.orders.any(order => @matches(order, limits))
}
