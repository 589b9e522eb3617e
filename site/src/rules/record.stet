// A town's record of decisions. It's made from the logbook, so no gap or filter can hide an entry.
import ./groups { Group }
import ./logbook { Logbook, Review }
import ./order { Euros, Order }

// `orders` are those of the review's that the town has, which is all of them unless the saved
// numbers were changed by hand.
pub data Entry { review: Review, orders: List<Order>, is_regrouped: Bool }

// Unlike a run's total, this has the orders that were too large to count.
pub fn Entry.total(self) -> Euros? {
  if @orders.is_empty() or @orders.size != @review.order_ids.size { return none }
  @orders.sum(order => order.net)
}

pub fn make_record(book: Logbook, orders: [Order], groups: [Group]) -> List<Entry> {
  book.reviews
    .filter(review => not review.is_blank())
    .sorted_by(review => place_of(review))
    .map(review => entry_for(review, orders, groups))
}

// Groups that were made at different gaps can share their lowest order. The shorter comes first.
fn place_of(review: Review) -> (Bool, Int, Int, Int) {
  day = review.history.last().map(step => Int(step.on.day_number()))
  (day is none, -(day else 0), review.order_ids.min() else 0, review.order_ids.size)
}

fn entry_for(review: Review, orders: [Order], groups: [Group]) -> Entry {
  Entry {
    review,
    orders: orders.filter(order => review.order_ids.has(order.id)),
    is_regrouped: not groups.any(group => group.orders.map(order => order.id) == review.order_ids),
  }
}
