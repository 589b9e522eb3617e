// The orders that match the filters, to search and sort.
import fields
import time
import extra/data_table { DataTable, column }
import ../rules/dates
import ../rules/order { Order }
import ../state/current
import ../state/focus
import ../state/selection
import ./marks { tone }
import ./words

data OrderRow {
  order: Order,
  date: time.Date,
  supplier: Text,
  purpose: Text,
  department: Text,
  approval: Text,
}

OrderRow is fields.Fields

fn row_for(order: Order) -> OrderRow {
  OrderRow {
    order,
    date: time.Date.from_day_number(order.day),
    supplier: order.supplier,
    purpose: order.purpose,
    department: order.department,
    approval: words.approval(order, current.town),
  }
}

pub view OrderBook() {
  live names_class: HtmlName? = if current.is_own { "wrap" } else { none }
  live columns = [
    column("order.id", "No."),
    column("date", "Date", searchable: false),
    column("supplier", "Supplier", cell_class: @names_class),
    column("purpose", "Purpose", cell_class: @names_class),
    column("department", "Department", cell_class: @names_class),
    column("order.net", "Net"),
    column("approval", "Approval", filter: true),
  ]
  live rows = focus.matching.map(order => row_for(order))
  live table = data_table.table(@rows, row => "{row.order.id}", @columns, default_sort: "order.id")

  <DataTable table={@table} label="Orders" id="order-book" class="order-book in-pane">
    view cell(row, field) {
      match field {
        "order.id" => <OrderButton order={row.order}/>
        "date" => "{dates.in_words(row.order.day)}"
        "order.net" => "{words.exact(row.order.net)}"
        else => "{@table.cell_text(row, field)}"
      }
    }
  </DataTable>
}

view OrderButton(order: Order) {
  <button
    class="link"
    class.revealed={selection.order_ids.has(order.id)}
    aria-label="Show order {order.id}"
    on.click={selection.select(order)}
  >
    <i class="swatch {tone(current.standings.of(order))}"></i>"{order.id}"
  </button>
}
