import ../rules/filter { Filter }
import ../rules/town { Department }
import ../state/current
import ../state/focus
import ./amount_fields { AmountFields }

pub view FilterBar() {
  <div class="filter-bar" class.own={current.is_own} class.many={current.town.departments.size > 7}>
    <div class="departments" role="group" aria-label="Departments">
      <DepartmentButton department={none}/>
      for department in current.town.departments { <DepartmentButton department={department}/> }
    </div>
    <div class="settings">
      <AmountFields/>
      <span id="matching" class="muted" role="status">
        "{focus.matching.size.with_commas()} of {current.town.orders.size.with_commas()} orders"
      </span>
      <button class="link" disabled={not focus.is_narrowed} on.click={focus.show_everything()}>
        "Clear filters"
      </button>
      <label class="gap">
        "Group up to"
        <input
          type="range"
          aria-label="Most days between related orders"
          min="0"
          max="60"
          value={current.gap}
          on.input={current.set_gap(value)}
        />
        <span>"{current.gap.with_noun("day", "days")} apart"</span>
      </label>
    </div>
  </div>
}

// Each button says how many runs a click on it would leave.
view DepartmentButton(department: Department?) {
  live its_filter = Filter { ..focus.filter, department: department?.name }
  live run_count = current.all_runs.count(run => @its_filter.touches(run.group, current.town))

  <button
    aria-pressed={focus.department == department?.name}
    data-tip={department?.german}
    on.click={focus.toggle_department(department?.name)}
  >
    <span class="name">{department?.name else "Whole town"}</span>
    <small>{@run_count.with_noun("run", "runs")}</small>
    <i style.width="{@run_count * 100 / max(current.all_runs.size, 1)}%"></i>
  </button>
}
