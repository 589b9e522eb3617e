import ../rules/groups { Group }
import ../rules/logbook { Outcome }
import ../state/reviews

// The note is saved as it's typed, so that leaving the case never loses it.
pub view DecisionForm(group: Group) {
  live review = reviews.book.review_of(group)

  <div class="decision" tabindex="-1">
    <textarea
      aria-label="Note"
      rows="1"
      placeholder="Note what you asked, and what you heard"
      value={@review.note}
      on.input={reviews.write_note(group, value)}
    ></textarea>
    <div class="row">
      for verdict in Outcome.all if verdict != :reopened {
        is_chosen = @review.decision()?.outcome == verdict
        <button
          class="{verdict.name}"
          aria-pressed={is_chosen}
          on.click={
            if not is_chosen and is_deliberate(event) { reviews.decide(group, verdict, event) }
          }
        >
          {verdict.label}
        </button>
      }
      if @review.decision() is not none {
        <button
          class="link end"
          on.click={if is_deliberate(event) { reviews.decide(group, :reopened, event) }}
        >
          "Reopen"
        </button>
      }
    </div>
  </div>
}

// The second half of a double click on an entry lands on whatever the case file has put there. Stet
// drops it if it comes within half a second, but a double click can be set to be slower than that.
fn is_deliberate(click: PointerEvent) -> Bool { click.click_count < 2 }
