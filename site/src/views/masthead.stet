import icons { Icon }
import ../invent/invent { town_names }
import ../loading/own_town { own_name }
import ../rules/dates
import ../state/current
import ./damage { DamageWarnings }
import ./samples { Samples }

pub view Masthead(on.help) {
  <header class="masthead">
    <h1>"Orders " <span>"Under the Limit"</span></h1>
    <div class="row">
      <label>
        "Town"
        <select value={current.town_number} on.change={current.visit(value)}>
          <optgroup label="Invented">
            for number, name in town_names key number { <option value={number}>{name}</option> }
          </optgroup>
          <option value={current.own_number}>{own_name}</option>
        </select>
      </label>
      <button class="ghost" on.click={on.help()}><Icon name={icons.info}/>"How it works"</button>
    </div>
    <p id="summary">
      if current.town.orders.is_empty() {
        "{current.town.name} has no orders yet."
      } else {
        "{current.town.name} placed {current.town.orders.size.with_noun("order", "orders")} {dates.years(current.town.first_day, current.town.last_day)}. "
        <strong>"{current.all_runs.size.with_noun("run", "runs")} of small orders"</strong>
        if current.all_runs.size == 1 { " adds" } else { " add" }
        " up to more than an approval limit. "
        <a class="jump" href="#review">"Go to the review list"</a>
      }
    </p>
    if not current.is_own { <Samples/> }
  </header>
  <DamageWarnings/>
}
