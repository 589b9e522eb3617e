// What the officer has narrowed the page down to.
import ../rules/filter { Filter }
import ../rules/names { Department }
import ./records

pub var department: Department? = none

pub live filter = Filter { department: @department }
pub live matching = records.town.orders.filter(order => @filter.matches(order, records.town.limits))
pub live matching_ids = Set.of(@matching.map(order => order.id))

pub fn toggle_department(clicked: Department?) {
  @department = if @department == clicked { none } else { clicked }
}
