import codec
import sha256
import ../rules/bunching { measure }
import ../rules/contracts { is_under_contract }
import ../rules/groups { group_orders }
import ../rules/limits { Level }
import ../rules/runs { find_runs }

expect "{time.Date.from_day_number(first_day)} {time.Date.from_day_number(last_day)}"
  == "2025-01-01 2026-12-31"

expect invent_town(0) == invent_town(0) and invent_town(0).orders != invent_town(1).orders

test "every town's orders fit the charts, and have something to find" {
  town = invent_town(each(0..town_names.size))
  expect town.orders.all(
    order => first_day <= order.day <= last_day and 100 <= order.net <= 100_000
  )
  expect Set.of(town.orders.map(order => order.id)).size == town.orders.size
  expect find_runs(group_orders(town.orders, town.contracts, 10), town.limits).size >= 20
  expect Level.all.any(level => measure(town.orders, level, town.limits).strength() == :strong)
}

// For the whole town and then each department, each limit's strength, from 0 for none to 2.
const strengths: List<Text> = [
  "221 000 000 221 000 220 000 000",
  "222 010 121 001 010 221 000 000",
  "221 000 220 000 221 000 000 000",
  "222 000 001 000 221 221 000 000",
  "222 000 221 000 221 000 000 000",
  "222 000 001 220 000 220 000 000",
]

test "every town and department still shows the same bunching" {
  number = each(0..town_names.size)
  town = invent_town(number)
  free = town.orders.filter(order => not is_under_contract(order, town.contracts))
  parts = [free] + town.departments.map(it => free.filter(order => order.department == it.name))
  found = parts.map(
    orders => Level.all
      .map(level => "{Int(measure(orders, level, town.limits).strength())}")
      .join("")
  )
  expect found.join(" ") == strengths[number]
}

// A saved review names its orders by number. If a town were invented differently, old decisions
// would be attached to orders that nobody has looked at. So if this test has to change, save the
// logbooks under a new key too.
test "every town's order numbers still mean the same orders" {
  checksums = List.filled_by(town_names.size, number => {
    town = invent_town(number)
    lines = town.orders.map(order => {
      supplier = Supplier.all.first_where(it => it.label == order.supplier)?.name else "?"
      purpose = Purpose.all.first_where(it => it.label == order.purpose)?.name else "?"
      "{order.id} {order.day} {supplier} {purpose} {order.net}"
    })

    "{town.name} {codec.hex(sha256.sha256(lines.join("\n")))[..8]}"
  })

  expect checksums == [
    "Lindenbrück d3569ca8",
    "Bad Erlenau 9602acff",
    "Falkenrode 0294fc81",
    "Obermühlfurt 3a8f8b23",
    "Tannwedel 6b2e3e9f",
    "Weidenhaven de12e30f",
  ]
}
