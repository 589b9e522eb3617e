// A town's record of decisions. It's made from the logbook, so no gap or filter can hide an entry.
import ./groups { Group }
import ./logbook { Logbook, Review }
import ./order { Euros, Order }

// `orders` are those of the review's that the town has, which is all of them unless the saved
// numbers were changed by hand.
pub data Entry { review: Review, orders: List<Order>, is_regrouped: Bool }

// Unlike a run's total, this has the orders that were too large to count.
pub fn Entry.total(self) -> Euros? {
  claim (result is not none) == (0 < @orders.size == @review.order_ids.size)
  claim if result is some(total) { total.units == @orders.sum(order => order.net.units) }

  if @orders.is_empty() or @orders.size != @review.order_ids.size { return none }
  @orders.sum(order => order.net)
}

spec fn may_precede(upper: Review, lower: Review) -> Bool {
  is_no_higher = (upper.order_ids.min() else 0) <= (lower.order_ids.min() else 0)
  match (upper.history.last(), lower.history.last()) {
    (some(one), some(other)) => one.on.day_number() > other.on.day_number()
      or (one.on.day_number() == other.on.day_number() and is_no_higher)
    (some(_), none) => true
    (none, some(_)) => false
    (none, none) => is_no_higher
  }
}

pub fn make_record(book: Logbook, orders: [Order], groups: [Group]) -> List<Entry> {
  // Whatever the groups are, each note and each history is there once, as it is in the logbook.
  claim is_permutation(
    result.map(entry => entry.review),
    book.reviews.filter(review => review.note != "" or review.history.size > 0),
  )
  claim every at in 1..result.size { may_precede(result[at - 1].review, result[at].review) }

  claim every entry in result {
    entry.orders == orders.filter(order => entry.review.order_ids.has(order.id))
  }

  claim every entry in result {
    entry.is_regrouped == every group in groups {
      group.orders.map(order => order.id) != entry.review.order_ids
    }
  }

  grouped = Set.of(groups.map(group => group.orders.map(order => order.id)))
  book.reviews
    .filter(review => not review.is_blank())
    .sorted_by(review => place_of(review))
    .map(review => entry_for(review, orders, grouped))
}

// The numbers of all the orders that the record's entries are about.
pub fn recorded_orders(book: Logbook) -> Set<Int> {
  claim every id: Int {
    result.has(id) == any review in book.reviews {
      (review.note != "" or review.history.size > 0) and review.order_ids.has(id)
    }
  }

  Set.of(book.reviews.filter(review => not review.is_blank()).flat_map(review => review.order_ids))
}

// Groups that were made at different gaps can share their lowest order. The shorter comes first.
fn place_of(review: Review) -> (Bool, Int, Int, Int) {
  day = review.history.last().map(step => Int(step.on.day_number()))
  (day is none, -(day else 0), review.order_ids.min() else 0, review.order_ids.size)
}

fn entry_for(review: Review, orders: [Order], grouped: Set<List<Int>>) -> Entry {
  ids = Set.of(review.order_ids)
  Entry {
    review,
    orders: orders.filter(order => ids.has(order.id)),
    is_regrouped: not grouped.has(review.order_ids),
  }
}
