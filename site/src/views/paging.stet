// A long list that comes a page at a time, and turns to what's selected.
import extra/data_table/pagination { Pagination }
import ../rules/order { Order }
import ../state/current
import ../state/focus

// It turns to the item at `selected_at` whenever that changes, and can then be turned away by hand.
// If it's given `also_follows`, it turns back for each new order too, even within the same item.
pub helper pager<T: Copy + Owned>(
  items: List<T>,
  page_size: Int,
  selected_at: Size?,
  also_follows: Order? = none,
) {
  var chosen_page = 1
  live pages = items.chunks(page_size).list()

  pub live page_count = @pages.size
  pub live page = min(@chosen_page, @page_count)
  pub live shown: List<T> = if items.is_empty() { [] } else { @pages[@page - 1] }

  pub fn turn_to(number: Int) { @chosen_page = number }

  task start_at_top {
    restart on focus.filter, current.town_number

    if selected_at is none { @chosen_page = 1 }
  }

  task follow_selection {
    restart on selected_at, also_follows

    if selected_at is some(at) { @chosen_page = at / page_size + 1 }
  }
}

pub view PageButtons<T: Copy + Owned>(pages: pager<T>, label: Str) {
  if pages.page_count > 1 {
    <Pagination
      page={pages.page}
      page_count={pages.page_count}
      label={label}
      on.change={pages.turn_to(value)}
    />
  }
}
