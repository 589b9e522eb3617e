// The review list as a CSV file, with a row for each order of each entry's group. It's for a German
// spreadsheet, so it has semicolons between columns and a decimal comma.
import csv
import time
import ../rules/explanations { explain }
import ../rules/logbook { Logbook, Plan }
import ../rules/order { Euros, Order }
import ../rules/priority { score }
import ../rules/runs { Run }
import ../rules/town { Town }
import ./advice { titles }

const list_headings: List<Text> = [
  "Status",
  "Run",
  "Priority",
  "Supplier",
  "Purpose",
  "Limit passed",
  "Run total",
  "Possible explanations",
  "Note",
  "Order",
  "Date",
  "Department",
  "Buyer",
  "Net",
  "Limit on that date",
  "Counted",
]

pub fn write(plan: Plan, book: Logbook, town: Town) -> Text {
  var sheet = start_sheet(list_headings)
  for at, run in plan.this_month + plan.reviewed + plan.waiting {
    review = book.review_of(run.group)
    status: Text = review.decision()?.outcome.label
      else if at < plan.this_month.size { "This month" } else { "Waiting" }
    for order in run.group.orders {
      sheet += row([status] + run_cells(run, town), review.note, order_cells(order, run, town))
    }
  }

  sheet
}

fn run_cells(run: Run, town: Town) -> List<Text> {
  [
    "{run.id()}",
    "{score(run, town.limits)}",
    run.group.first().supplier.label,
    run.group.first().purpose.label,
    run.level.approver,
    amount(run.total()),
    titles(explain(run, town)).join(" / "),
  ]
}

fn order_cells(order: Order, run: Run, town: Town) -> List<Text> {
  [
    "{order.id}",
    "{time.Date.from_day_number(order.day)}",
    order.department.label,
    order.buyer,
    amount(order.net),
    amount(town.limits.on(order.day, run.level)),
    if run.parts.has(order) { "yes" } else { "no" },
  ]
}

fn amount(euros: Euros) -> Text { "{euros}".replace(".", ",") }

// Excel needs the mark to read the umlauts.
fn start_sheet(headings: [Text]) -> Text {
  var sheet = "\u{feff}"
  csv.add_exact_row(edit sheet, headings, ';')
  sheet
}

// The writer for people keeps a note from running as a formula, but quotes every cell of a row that
// has a decimal comma. Only a note is free text, so a row without one is written plainly.
fn row(before: [Text], note: Text, after: [Text]) -> Text {
  var writer = if note.is_empty() {
    csv.Writer.for_programs(';')
  } else {
    csv.Writer.for_people(';')
  }

  writer.write_row(before + [note] + after)
  writer.take_text()
}
