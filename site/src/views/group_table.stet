import extra/data_table
import ../rules/dates
import ../rules/groups { Group }
import ../rules/limits { Level }
import ../rules/order { Order }
import ../state/current
import ../state/selection
import ./words

// Lists every order of a group. `level` is that of its run, if it's one.
pub view GroupTable(group: Group, level: Level?) {
  live columns = [
    data_table.column("order", "Order", has_data: false),
    data_table.column("buyer", "Placed by", sortable: false, cell_class: "wrap"),
    data_table.column("net", "Net", sortable: false),
    data_table.column(
      "limit",
      if level is none { "Approval" } else { "Its limit" },
      numeric: true,
      has_data: false,
    ),
  ]

  // One page holds the whole group, however large it is. A long one scrolls, and is only drawn
  // where it's in view.
  live is_long = group.orders.size > 200
  live one_page = data_table.Query { page_size: group.orders.size }
  live table = data_table.table(
    group.orders,
    order => "{order.id}",
    @columns,
    @one_page,
    is_paged: not @is_long,
  )

  <data_table.Table
    table={@table}
    label="Orders in this group"
    cards={false}
    class="group-table"
    style.max-height={if @is_long { "60vh" } else { "none" }}
  >
    view cell(order, field) {
      match field {
        "order" => <div class="when" class.picked={selection.order == order}>
          {dates.in_words(order.day)}<small>"No. {order.id}"</small>
        </div>
        "buyer" => <div class="who">
          {order.buyer}
          <small>
            {order.department} if order.site != "" { ", {order.site}" }
          </small>
        </div>
        "net" => <div class="net">
          <b>{words.exact(order.net)}</b>
          if order.gross() is some(gross) { <small>"{words.exact(gross)} gross"</small> }
        </div>
        else => <Judgment order={order} level={level}/>
      }
    }
  </data_table.Table>
}

// In a run, an order is set against the lowest limit that it stayed within on its date. One that's
// too large to count is set against the run's limit.
view Judgment(order: Order, level: Level?) {
  <div class="judgment">
    if level is some(passed) {
      nearest = Level.all.first_where(it => it == passed or current.town.limits.allows(order, it))
        else passed
      limit = current.town.limits.on(order.day, nearest)
      <span data-tip="The {nearest.approver}’s limit on this date">
        <i class="swatch {nearest.name}"></i>{words.short(limit)}
      </span>
      <small>{words.margin(order.net, limit)}</small>
    } else {
      {words.approval(order, current.town)}
    }
  </div>
}
