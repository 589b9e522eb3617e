// The review list as a CSV file, with a row for each order of each entry's group.
import csv
import time
import ../rules/explanations { explain }
import ../rules/logbook { Logbook, Plan }
import ../rules/order { Order }
import ../rules/priority { score }
import ../rules/runs { Run }
import ../rules/town { Town }
import ./advice { titles }

const headings: List<Text> = [
  "Status",
  "Run",
  "Priority",
  "Supplier",
  "Purpose",
  "Limit passed",
  "Run total",
  "Possible explanations",
  "Note",
  "Order",
  "Date",
  "Department",
  "Buyer",
  "Net",
  "Limit on that date",
  "Counted",
]

pub fn write(plan: Plan, book: Logbook, town: Town) -> Text {
  var sheet = csv.Writer.for_people(',')
  sheet.write_row(headings)
  for at, run in plan.this_month + plan.reviewed + plan.waiting {
    review = book.review_of(run.group)
    status: Text = review.decision?.verdict.label
      else if at < plan.this_month.size { "This month" } else { "Waiting" }
    for order in run.group.orders {
      sheet.write_row(
        [status] + run_cells(run, town) + [review.note] + order_cells(order, run, town)
      )
    }
  }

  // Excel needs this mark to read the umlauts.
  "\u{feff}{sheet.take_text()}"
}

fn run_cells(run: Run, town: Town) -> List<Text> {
  [
    "{run.id()}",
    "{score(run, town.limits)}",
    run.group.first().supplier.label,
    run.group.first().purpose.label,
    run.level.approver,
    "{run.total()}",
    titles(explain(run, town)).join(" / "),
  ]
}

fn order_cells(order: Order, run: Run, town: Town) -> List<Text> {
  [
    "{order.id}",
    "{time.Date.from_day_number(order.day)}",
    order.department.label,
    order.buyer,
    "{order.net}",
    "{town.limits.on(order.day, run.level)}",
    if run.parts.has(order) { "yes" } else { "no" },
  ]
}
