import ../rules/filter { Filter }
import ../rules/town { Department }
import ../state/focus
import ../state/records
import ./amount_fields { AmountFields }

pub view FilterBar() {
  <div class="filter-bar" class.own={records.is_own} class.many={records.town.departments.size > 7}>
    <div class="departments" role="group" aria-label="Departments">
      <DepartmentButton department={none}/>
      for department in records.town.departments { <DepartmentButton department={department}/> }
    </div>
    <div class="settings">
      <AmountFields/>
      <span id="matching" class="muted" role="status">
        "{focus.matching.size.with_commas()} of {records.town.orders.size.with_commas()} orders"
      </span>
      <button class="link" disabled={not focus.is_narrowed} on.click={focus.show_everything()}>
        "Clear filters"
      </button>
      <label class="gap">
        "Group up to"
        <input
          type="range"
          aria-label="Most days between related orders"
          min="0"
          max="60"
          value={records.gap}
          on.input={records.set_gap(value)}
        />
        <span>"{records.gap.with_noun("day", "days")} apart"</span>
      </label>
    </div>
  </div>
}

// Each button says how many runs a click on it would leave.
view DepartmentButton(department: Department?) {
  live its_filter = Filter { ..focus.filter, department: department?.name }
  live run_count = records.all_runs.count(run => @its_filter.touches(run.group, records.town))

  <button
    aria-pressed={focus.department == department?.name}
    data-tip={department?.german}
    on.click={focus.toggle_department(department?.name)}
  >
    <span class="name">{department?.name else "Whole town"}</span>
    <small>{@run_count.with_noun("run", "runs")}</small>
    <i style.width="{@run_count * 100 / max(records.all_runs.size, 1)}%"></i>
  </button>
}
