// The officer's notes and decisions, and the plan for the month that follows from them.
import json { Json }
import time
import ./groups { Group }
import ./runs { Run }

pub table Verdict | label: Str {
  explained       | "Explained"
  referred        | "Referred to audit"
}

pub data Decision { verdict: Verdict, on: time.Date }

// A review is of exactly these orders. If they're grouped differently later, it doesn't carry over,
// since that could clear an order that nobody has looked at.
pub data Review { order_ids: List<Int>, note: Text = "", decision: Decision? = none }

pub type Capacity = Int where 1 <= it <= 12

pub data Logbook { reviews_a_month: Capacity = 4, reviews: List<Review> = [] }

pub Logbook is Json

pub fn Logbook.review_of(self, group: Group) -> Review {
  claim result.order_ids == group.orders.map(order => order.id)

  order_ids = group.orders.map(order => order.id)
  @reviews.first_where(review => review.order_ids == order_ids) else Review { order_ids }
}

// The reviews that some of these orders had while they were grouped differently.
pub fn Logbook.overlapping(self, group: Group) -> List<Review> {
  order_ids = group.orders.map(order => order.id)
  @reviews.filter(
    review => review.order_ids != order_ids and review.order_ids.any(id => order_ids.has(id))
  )
}

pub fn Logbook.write_note(edit self, group: Group, note: Str) {
  @file(Review { ..@review_of(group), note })
}

pub fn Logbook.decide(edit self, group: Group, decision: Decision?) {
  @file(Review { ..@review_of(group), decision })
}

fn Logbook.file(edit self, take review: Review) {
  @reviews.retain(other => other.order_ids != review.order_ids)
  if review.decision is not none or not review.note.is_empty() { @reviews.push(review) }
}

pub fn Logbook.done_in_month(self, today: time.Date) -> Size {
  @reviews.count(
    review => review.decision is some(made) and made.on.year_month() == today.year_month()
  )
}

pub fn Logbook.is_open(self, run: Run) -> Bool { @review_of(run.group).decision is none }

pub data Plan { this_month: List<Run>, waiting: List<Run>, reviewed: List<Run> }

pub fn Logbook.plan(self, ranked: [Run], today: time.Date) -> Plan {
  // The month is never overbooked, and no run waits while there's room in it.
  spec booked = result.this_month.size + @done_in_month(today)
  claim result.this_month.is_empty() or booked <= @reviews_a_month
  claim result.waiting.is_empty() or booked >= @reviews_a_month
  claim result.this_month + result.waiting == ranked.filter(run => @is_open(run))

  open = ranked.filter(run => @is_open(run))
  room = (@reviews_a_month - Int(@done_in_month(today))).clamp(0, open.size)
  Plan {
    this_month: open[..room],
    waiting: open[room..],
    reviewed: ranked.filter(run => not @is_open(run)),
  }
}
