// The town's limits and contracts.
import fields
import extra/data_table { Column, column }
import ../rules/dates
import ../rules/limits { Level }
import ../state/current
import ./words

data LimitRow { in_force: Text, head: Text, treasurer: Text, council: Text }
data ContractRow { number: Text, supplier: Text, purpose: Text, in_force: Text, orders: Int }

LimitRow is fields.Fields
ContractRow is fields.Fields

// A table that's longer than its first page needs buttons for the others.
const first_page_size = data_table.Query {}.page_size

pub view RuleBook() {
  <div class="stack">
    <p class="hint">
      "An order needs a signature if its amount before tax is over the limit on its date. One that’s exactly at the limit doesn’t."
    </p>
    <LimitTable/>
    <p class="hint">
      "While a framework contract is in force, its supplier’s orders for its purpose never count as split purchases."
    </p>
    <ContractTable/>
  </div>
}

view LimitTable() {
  live columns: List<Column> = [column("in_force", "In force", sortable: false)]
    + Level.all.map(level => column(level.name, level.approver, sortable: false, numeric: true))
  live rows = current.town.periods().map(period => LimitRow {
    in_force: dates.span(period.from, period.to),
    head: words.exact(period.ladder.head),
    treasurer: words.exact(period.ladder.treasurer),
    council: words.exact(period.ladder.council),
  })

  live table = data_table.table(@rows, row => row.in_force, @columns)

  <data_table.Table table={@table} label="Approval limits" id="limits"/>
  if @rows.size > first_page_size { <data_table.Footer table={@table}/> }
}

view ContractTable() {
  live columns = [
    column("number", "Contract"),
    column("supplier", "Supplier"),
    column("purpose", "Purpose"),
    column("in_force", "In force", sortable: false),
    column("orders", "Orders"),
  ]
  live rows = current.town.contracts.map(contract => ContractRow {
    number: contract.number,
    supplier: contract.supplier,
    purpose: contract.purpose,
    in_force: dates.span(contract.first_day, contract.last_day),
    orders: current.town.orders.count(order => contract.covers(order)),
  })

  live table = data_table.table(@rows, row => row.number, @columns)

  <data_table.Table table={@table} label="Contracts" id="contracts"/>
  if @rows.size > first_page_size { <data_table.Footer table={@table}/> }
}
