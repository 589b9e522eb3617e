import ../rules/dates
import ../rules/groups { Group }
import ../rules/logbook { Step }
import ../state/reviews

pub view History(steps: List<Step>) {
  if steps.is_empty() { return }
  <ol class="history" aria-label="History, oldest first">
    for at, step in steps key at { <li><Stamp step={step}/></li> }
  </ol>
}

pub view EarlierReviews(group: Group) {
  for at, review in reviews.book.overlapping(group) key at {
    <div class="earlier hint">
      "You looked at some of these orders in a group of {review.order_ids.size}. {review.note}"
      <History steps={review.history}/>
    </div>
  }
}

pub view Stamp(step: Step) {
  <span
    class="badge"
    class.success={step.outcome == :explained}
    class.danger={step.outcome == :referred}
  >
    "{step.outcome.label} on {dates.in_words(step.on.day_number())}"
  </span>
}
