import ../invent/invent { invent_town, town_names }
import ../loading/cabinet { Cabinet }
import ../loading/cases { today }
import ../loading/own_town { town_of }
import ../rules/order { Order }

test "every town's samples load as that town, without its tax rates" {
  town = invent_town(each(0..town_names.size))
  var cabinet = Cabinet()
  for kind in FileKind.all {
    _ = cabinet.load(kind, write_sample(kind, town), today, Set())
  }

  own = town_of(cabinet.ledger)
  expect own.orders == town.orders.map(order => Order { ..order, vat_percent: none })
  expect own.limits == town.limits and own.contracts == town.contracts
  expect own.periods() == town.periods()
}
