// The officer's notes and decisions, and the plan for the month that follows from them.
import json { Json }
import time
import ./groups { Group }
import ./runs { Run }

pub table Outcome | label: Str {
  explained       | "Explained"
  referred        | "Referred to audit"
  reopened        | "Reopened"
}

pub data Step { outcome: Outcome, on: time.Date }

// A review is of exactly these orders. If they're grouped differently later, it doesn't carry over,
// since that could clear an order that nobody has looked at. Its history is oldest first.
pub data Review { order_ids: List<Int>, note: Text = "", history: List<Step> = [] }

pub Review is Json {
  version = 2

  fn upgrade(take old: ReviewV1) -> Review {
    history: List<Step> = match old.decision {
      some(Decision { verdict: :explained, on }) => [Step { outcome: :explained, on }]
      some(Decision { verdict: :referred, on }) => [Step { outcome: :referred, on }]
      none => []
    }

    Review { order_ids: old.order_ids, note: old.note, history }
  }
}

// Earlier releases saved only the decision that stood.
type Verdict = explained | referred
data Decision { verdict: Verdict, on: time.Date }
data ReviewV1 { order_ids: List<Int>, note: Text = "", decision: Decision? = none }

pub ReviewV1 is Json

// The verdict that stands, which is the last step unless that reopened the group.
pub fn Review.decision(self) -> Step? {
  last = try @history.last()
  if last.outcome == :reopened { none } else { last }
}

pub fn Review.is_blank(self) -> Bool { @note.is_empty() and @history.is_empty() }

pub type Capacity = Int where 1 <= it <= 12

// Only this file can write `reviews`, so its claims cover every change to them.
pub type Logbook { pub reviews_a_month: Capacity = 4, pub readonly reviews: List<Review> = [] }
  // A group has one review at most, so it can't have two verdicts, or use up two of a month's.
  // allow(slow-guard): one officer writes a logbook by hand, so it has a few hundred reviews.
  claim every later in 0..@reviews.size {
    every earlier in 0..later { @reviews[earlier].order_ids != @reviews[later].order_ids }
  }
  claim every method { keeps_every_step(old @reviews, @reviews) }

pub Logbook is Json { is_saved = true }

pub fn Logbook.new() -> Logbook { Logbook {} }

// Each history is still there, about the same orders, and has only grown at its end.
pub spec fn keeps_every_step(was: [Review], now: [Review]) -> Bool {
  every earlier in was {
    earlier.history.is_empty() or any later in now { goes_on_from(earlier, later) }
  }
}

spec fn goes_on_from(earlier: Review, later: Review) -> Bool {
  later.order_ids == earlier.order_ids
    and later.history.size >= earlier.history.size
    and later.history[..earlier.history.size] == earlier.history
}

spec fn is_about(review: Review, group: Group) -> Bool {
  review.order_ids == group.orders.map(order => order.id)
}

spec fn ends_in_verdict(review: Review) -> Bool {
  review.history.last() is some(step) and step.outcome is :explained | :referred
}

spec fn is_decided(group: Group, book: Logbook) -> Bool {
  any review in book.reviews { is_about(review, group) and ends_in_verdict(review) }
}

spec fn is_of_month(review: Review, today: time.Date) -> Bool {
  ends_in_verdict(review)
    and review.history.last() is some(made)
    and made.on.year == today.year
    and made.on.month == today.month
}

// No other group's review has been added, changed or lost, and the capacity is as it was.
spec fn differ_only_in(group: Group, was: Logbook, now: Logbook) -> Bool {
  now.reviews_a_month == was.reviews_a_month
    and now.reviews.filter(review => not is_about(review, group))
      == was.reviews.filter(review => not is_about(review, group))
}

pub fn Logbook.review_of(self, group: Group) -> Review {
  claim is_about(result, group)
  claim every review in @reviews {
    if is_about(review, group) { result == review }
  }

  claim @reviews.has(result) or (result.note.is_empty() and result.history.is_empty())

  order_ids = group.orders.map(order => order.id)
  @reviews.first_where(review => review.order_ids == order_ids) else Review { order_ids }
}

// The reviews that some of these orders had while they were grouped differently.
pub fn Logbook.overlapping(self, group: Group) -> List<Review> {
  claim every review in result { @reviews.has(review) }
  claim every review in @reviews {
    result.has(review)
      == (not is_about(review, group)
        and any order in group.orders { review.order_ids.has(order.id) })
  }

  order_ids = group.orders.map(order => order.id)
  @reviews.filter(
    review => review.order_ids != order_ids and review.order_ids.any(id => order_ids.has(id))
  )
}

pub fn Logbook.write_note(edit self, group: Group, note: Str) {
  claim @review_of(group).note == note
  claim @review_of(group).history == (old self).review_of(group).history
  claim differ_only_in(group, old self, self)

  @file(Review { ..@review_of(group), note })
}

pub fn Logbook.add_step(edit self, group: Group, step: Step) {
  claim @review_of(group).history == (old self).review_of(group).history + [step]
  claim @review_of(group).note == (old self).review_of(group).note
  claim differ_only_in(group, old self, self)

  var review = @review_of(group)
  review.history.push(step)
  @file(review)
}

fn Logbook.file(edit self, take review: Review) {
  proved require every filed in @reviews {
    if filed.order_ids == review.order_ids { goes_on_from(filed, review) }
  }

  @reviews.retain(other => other.order_ids != review.order_ids)
  if not review.is_blank() { @reviews.push(review) }
}

pub fn Logbook.done_in_month(self, today: time.Date) -> Size {
  claim result == @reviews.count(review => is_of_month(review, today))

  @reviews.count(
    review => review.decision() is some(made) and made.on.year_month() == today.year_month()
  )
}

pub fn Logbook.is_open(self, run: Run) -> Bool { @review_of(run.group).decision() is none }

pub data Plan { this_month: List<Run>, waiting: List<Run>, reviewed: List<Run> }

pub fn Logbook.plan(self, ranked: [Run], today: time.Date) -> Plan {
  // The month is never overbooked, and no run waits while there's room in it.
  spec booked = result.this_month.size + @reviews.count(review => is_of_month(review, today))
  claim result.this_month.is_empty() or booked <= @reviews_a_month
  claim result.waiting.is_empty() or booked >= @reviews_a_month

  // A run leaves the queue exactly when a verdict stands on its very orders.
  claim result.this_month + result.waiting == ranked.filter(run => not is_decided(run.group, self))
  claim result.reviewed == ranked.filter(run => is_decided(run.group, self))

  open = ranked.filter(run => @is_open(run))
  room = (@reviews_a_month - Int(@done_in_month(today))).clamp(0, open.size)
  Plan {
    this_month: open[..room],
    waiting: open[room..],
    reviewed: ranked.filter(run => not @is_open(run)),
  }
}

// Nothing that's done about one group clears, reopens or annotates an order of another.
pub proof fn other_groups_are_untouched(was: Logbook, now: Logbook, edited: Group, other: Group) {
  require differ_only_in(edited, was, now)
  require any order in other.orders { edited.orders.all(it => it.id != order.id) }
  claim now.review_of(other) == was.review_of(other)
}
