import icons { Icon }
import ../invent/invent { town_names }
import ../loading/own_town { own_name }
import ../rules/dates
import ../state/records
import ./damage { DamageWarnings }
import ./samples { Samples }

pub view Masthead(on.help) {
  <header class="masthead">
    <h1>"Orders " <span>"Under the Limit"</span></h1>
    <div class="row">
      <label>
        "Town"
        <select value={records.town_number} on.change={records.visit(value)}>
          <optgroup label="Invented">
            for number, name in town_names key number { <option value={number}>{name}</option> }
          </optgroup>
          <option value={records.own_number}>{own_name}</option>
        </select>
      </label>
      <button class="ghost" on.click={on.help()}><Icon name={icons.info}/>"How it works"</button>
    </div>
    <p id="summary">
      if records.town.orders.is_empty() {
        "{records.town.name} has no orders yet."
      } else {
        "{records.town.name} placed {records.town.orders.size.with_noun("order", "orders")} {dates.years(records.town.first_day, records.town.last_day)}. "
        <strong>"{records.all_runs.size.with_noun("run", "runs")} of small orders"</strong>
        if records.all_runs.size == 1 { " adds" } else { " add" }
        " up to more than an approval limit. "
        <a class="jump" href="#review">"Go to the review list"</a>
      }
    </p>
    if not records.is_own { <Samples/> }
  </header>
  <DamageWarnings/>
}
