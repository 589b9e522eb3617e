// An invented town's three files, in the form that Your town loads.
import browser
import csv
import ../loading/cabinet { FileKind }
import ../loading/files { contract_columns, limit_columns, optional_order_columns, order_columns }
import ../rules/dates
import ../rules/limits { Level }
import ../rules/town { Town }
import ../state/current
import ./spreadsheet { amount, start_sheet }

pub view Samples() {
  fn download(kind: FileKind) {
    Files.download(File([write_sample(kind, current.town)], "{current.town.name}-{kind.name}.csv"))
  }

  <p class="samples hint">
    "Its files, as samples for your own town:"
    for kind in FileKind.all {
      <button class="link" on.click={download(kind)}>"{kind.name}.csv"</button>
    }
  </p>
}

fn write_sample(kind: FileKind, town: Town) -> Text {
  match kind {
    :limits => write_sheet(limit_columns, limit_rows(town))
    :contracts => write_sheet(contract_columns, contract_rows(town))
    :orders => write_sheet(order_columns + optional_order_columns, order_rows(town))
  }
}

fn write_sheet(headings: [Text], rows: [List<Text>]) -> Text {
  var sheet = start_sheet(headings)
  for row in rows { csv.add_exact_row(edit sheet, row, ';') }
  sheet
}

fn limit_rows(town: Town) -> List<List<Text>> {
  town.periods().map(
    period => [dates.iso(period.from)] + Level.all.map(level => amount(period.ladder.at(level)))
  )
}

fn contract_rows(town: Town) -> List<List<Text>> {
  town.contracts.map(it => [
    it.number,
    it.supplier,
    it.purpose,
    dates.iso(it.first_day),
    dates.iso(it.last_day),
  ])
}

fn order_rows(town: Town) -> List<List<Text>> {
  town.orders.map(order => [
    "{order.id}",
    dates.iso(order.day),
    order.supplier,
    order.purpose,
    order.department,
    order.buyer,
    amount(order.net),
    order.site,
    if order.is_urgent { "yes" } else { "no" },
  ])
}
