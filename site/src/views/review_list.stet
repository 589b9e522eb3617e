import ../rules/explanations { explain }
import ../rules/priority { score }
import ../rules/runs { Run }
import ../state/focus
import ../state/records
import ../state/selection
import ./advice { advise }
import ./words

pub view ReviewList() {
  <div class="review-list">
    <header>
      <h2>"Review list"</h2>
    </header>
    if focus.shown_runs.is_empty() {
      <p class="empty">"No run has an order that matches these filters."</p>
    }
    <ol>
      for run in focus.shown_runs key run.id() { <Entry run={run}/> }
    </ol>
  </div>
}

fn open_case(run: Run) {
  selection.select(run.tipping_order())
  Window.focus("close-case")
}

view Entry(run: Run) {
  <li>
    <button id="run-{run.id()}" class="entry plain {run.level.name}" on.click={open_case(run)}>
      <span class="line">
        <strong>{run.group.first().supplier.label}</strong>
        <strong class="total">{words.exact(run.total())}</strong>
      </span>
      <span class="line hint">
        <span class="what">
          "{run.group.first().purpose.label} · {words.date(run.parts[0].day)}"
        </span>
        <span class="score">"Priority {score(run, records.town.limits)}"</span>
      </span>
      <Slices run={run}/>
      <span class="hint finding">
        "{run.parts.size} orders in {run.days().with_noun("day", "days")} pass the {run.level.approver}’s {words.short(run.limit(records.town.limits))}"
      </span>
      <span class="hint perhaps">
        "Perhaps: {explain(run, records.town).map(it => advise(it).title.lower_ascii()).join(", ")}"
      </span>
    </button>
  </li>
}

// The run's orders laid end to end, with a mark at the limit.
view Slices(run: Run) {
  live width_of_a_cent = 100.0 / F64(run.total().units)

  <span class="slices" aria-hidden="true">
    for order in run.parts {
      <i
        style.width="{F64(order.net.units) * @width_of_a_cent}%"
        data-tip={words.describe(order)}
      ></i>
    }
    <b style.left="{F64(run.limit(records.town.limits).units) * @width_of_a_cent}%"></b>
  </span>
}
