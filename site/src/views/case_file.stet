// Everything about the selected order's group.
import ../rules/dates
import ../rules/explanations { explain }
import ../rules/groups { Group }
import ../rules/limits { Level }
import ../rules/priority { Signal, count_just_under, most_by_one_buyer, score }
import ../rules/runs { Run, run_at }
import ../state/current
import ../state/reviews
import ../state/selection
import ./advice { advise }
import ./decision_form { DecisionForm }
import ./group_table { GroupTable }
import ./history { EarlierReviews, History }
import ./staircase { Staircase }
import ./words

pub view CaseFile(group: Group) {
  <article class="case-file">
    <hgroup>
      <h2>{group.first().supplier}</h2>
      <p>"{group.first().purpose} · {dates.span(group.first().day, group.last().day)}"</p>
    </hgroup>
    <History steps={reviews.book.review_of(group).history}/>
    <EarlierReviews group={group}/>
    if selection.run is some(run) {
      <Finding run={run}/>
      <Staircase run={run}/>
      <GroupTable group={group} level={run.level}/>
      <Explanations run={run}/>
      <Priority run={run}/>
    } else {
      <NoFinding group={group}/>
      <GroupTable group={group} level={none}/>
    }
  </article>
  if selection.run is not none { <DecisionForm key={group.first().id} group={group}/> }
}

view Finding(run: Run) {
  live left_out = run.group.orders.size - run.parts.size

  <p class="verdict {run.level.name}">
    "{run.parts.size} orders each stayed within the {run.level.approver}’s limit, but add up to "
    <strong>{words.exact(run.total())}</strong>
    " before tax. They passed the limit of {words.short(run.limit(current.town.limits))} on {dates.in_words(run.tipping_order().day)}."
    if @left_out > 0 {
      " That leaves out {@left_out.with_noun("larger order", "larger orders")}, which needed this approval anyway."
    }
    for level in Level.all if Int(level) < Int(run.level) {
      lower = run_at(run.group, level, current.town.limits) else continue
      " {lower.parts.size} of the orders get past the {level.approver}’s {words.short(lower.limit(current.town.limits))} in the same way."
    }
  </p>
}

view NoFinding(group: Group) {
  <p class="verdict ordinary">
    if current.town.contracts.first_where(it => it.covers(group.first())) is some(contract) {
      "This order is under contract {contract.number}, which runs from {dates.span(contract.first_day, contract.last_day)}. It never counts as a split purchase."
    } else if group.orders.size == 1 {
      "This order stands alone, so it isn’t part of a run."
    } else {
      "These {group.orders.size} orders are related, but aren’t a run. At each limit, those that stay within it alone also stay within it together."
    }
  </p>
}

view Explanations(run: Run) {
  <h3>"Possible innocent explanations"</h3>
  <dl class="explanations">
    for at, found in explain(run, current.town).map(advise) key at {
      <div><dt>{found.title}</dt><dd>{found.detail}</dd></div>
    }
  </dl>
}

view Priority(run: Run) {
  <h3>"Why it has priority {score(run, current.town.limits)} of 100"</h3>
  <ul class="signals {run.level.name}">
    for signal in Signal.all {
      points = signal.points(run, current.town.limits)
      <li>
        <span class="evidence">
          match signal {
            :near_limit => "{count_just_under(run, current.town.limits)} of {run.parts.size} just under a limit"
            :high_limit => "Passes the {run.level.approver}’s limit"
            :quick => "{run.parts.size} orders in {run.days().with_noun("day", "days")}"
            :one_buyer => "{most_by_one_buyer(run)} of {run.parts.size} from one buyer"
          }
        </span>
        <span class="track" style.width="{signal.most_points * 2}px">
          <i style.width="{points * 2}px"></i>
        </span>
        <span class="points">"{points} / {signal.most_points}"</span>
      </li>
    }
  </ul>
}
