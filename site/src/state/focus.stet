// What the officer has narrowed the page down to.
import ../rules/filter { Filter }
import ./brush
import ./current

var clicked_department: Text? = none

// The town may have been changed since the click.
pub live department: Text? =
  current.town.departments.first_where(it => @clicked_department == it.name)?.name

// The amount fields start over when this changes, even if what they hold sets no bound.
pub var times_cleared = 0

pub live filter = Filter { department: @department, amounts: brush.amounts }
pub live is_narrowed = @filter != Filter {}
pub live matching = current.town.orders.filter(order => @filter.matches(order, current.town))
pub live matching_ids = Set.of(@matching.map(order => order.id))
pub live shown_runs = current.all_runs.filter(run => @filter.touches(run.group, current.town))

pub fn toggle_department(clicked: Text?) {
  @clicked_department = if @department == clicked { none } else { clicked }
}

// A department that has lost its last order mustn't narrow the page again when it gets a new one.
pub fn forget_missing() { @clicked_department = @department }

pub fn show_everything() {
  @clicked_department = none
  @times_cleared += 1
  brush.choose(:everything)
}
