import browser
import icons { Icon }
import ../rules/dates
import ../rules/explanations { explain }
import ../rules/priority { score }
import ../rules/runs { Run }
import ../state/current
import ../state/focus
import ../state/reviews
import ../state/selection
import ../state/today
import ./advice { titles }
import ./history { Stamp }
import ./paging { PageButtons, pager }
import ./spreadsheet
import ./words

pub view ReviewList() {
  <div class="review-list">
    <header>
      <h2>"Review list"</h2>
      <button class="ghost small" disabled={focus.shown_runs.is_empty()} on.click={download()}>
        <Icon name={icons.download}/>"Download CSV"
      </button>
    </header>
    <Capacity/>
    if current.all_runs.is_empty() {
      <p class="empty">"{current.town.name} has no runs to review."</p>
    } else if focus.shown_runs.is_empty() {
      <p class="empty">"No run has an order that matches these filters."</p>
    }
    <Entries id="this-month" title="To review this month" runs={reviews.plan.this_month}/>
    <Entries id="reviewed" title="Reviewed" runs={reviews.plan.reviewed}/>
    <Entries id="waiting" title="Waiting" runs={reviews.plan.waiting}/>
  </div>
}

fn download() {
  text = spreadsheet.write_list(reviews.plan, reviews.book, current.town)
  Files.download(File([text], "review-list.csv"))
}

view Capacity() {
  live done = reviews.book.done_in_month(today.date)

  <div class="capacity">
    <label>
      "I can review"
      <input
        type="range"
        aria-label="Reviews a month"
        min="1"
        max="12"
        value={reviews.book.reviews_a_month}
        on.input={reviews.set_capacity(value)}
      />
      <strong>"{reviews.book.reviews_a_month} a month"</strong>
    </label>
    <p id="progress" class="hint" role="status">
      "{@done} done this month. "
      if @done >= reviews.book.reviews_a_month {
        "The rest can wait for the next."
      } else {
        "A run is a reason to ask, and not proof of anything."
      }
    </p>
  </div>
}

const entries_a_page = 200

view Entries(id: HtmlName, title: Str, runs: List<Run>) {
  // The open run's entry has to be there, to take the focus back from its case file.
  live selected_at = runs.find_where(run => selection.order_ids.has(run.id()))
  live pages = pager(runs, entries_a_page, @selected_at)

  if runs.is_empty() { return }
  <h3>"{title} · {runs.size}"</h3>
  <PageButtons pages={@pages} label={title}/>
  <ol id={id}>
    for run in @pages.shown key run.id() { <Entry run={run}/> }
  </ol>
}

fn open_case(run: Run) {
  selection.select(run.tipping_order())
  Window.focus("close-case")
}

view Entry(run: Run) {
  <li>
    <button id="run-{run.id()}" class="entry plain {run.level.name}" on.click={open_case(run)}>
      <span class="line">
        <strong class="name">{run.group.first().supplier}</strong>
        <strong class="total">{words.exact(run.total())}</strong>
      </span>
      <span class="line hint">
        <span class="what">"{run.group.first().purpose} · {dates.in_words(run.parts[0].day)}"</span>
        <span class="score">"Priority {score(run, current.town.limits)}"</span>
      </span>
      <Slices run={run}/>
      <span class="hint finding">
        "{run.parts.size} orders in {run.days().with_noun("day", "days")} pass the {run.level.approver}’s {words.short(run.limit(current.town.limits))}"
      </span>
      <span class="hint perhaps">
        "Perhaps: {titles(explain(run, current.town)).join(", ").lower_ascii()}"
      </span>
      if reviews.book.review_of(run.group).decision() is some(made) {
        <span><Stamp step={made}/></span>
      }
    </button>
  </li>
}

// With more orders than this, the gaps between them would fill the bar.
const most_slices = 100

// The run's orders laid end to end, with a mark at the limit.
view Slices(run: Run) {
  live width_of_a_cent = 100.0 / F64(run.total().units)

  <span class="slices" aria-hidden="true">
    if run.parts.size > most_slices {
      <i style.width="100%"></i>
    } else {
      for order in run.parts {
        <i
          style.width="{F64(order.net.units) * @width_of_a_cent}%"
          data-tip={words.describe(order)}
        ></i>
      }
    }
    <b style.left="{F64(run.limit(current.town.limits).units) * @width_of_a_cent}%"></b>
  </span>
}
