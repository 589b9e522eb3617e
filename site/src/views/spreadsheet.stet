// The review list and the record as CSV files. They're for a German spreadsheet, so they have
// semicolons between columns and a decimal comma.
import csv
import ../rules/dates
import ../rules/explanations { explain }
import ../rules/logbook { Logbook, Plan }
import ../rules/order { Euros, Order }
import ../rules/priority { score }
import ../rules/record { Entry }
import ../rules/runs { Run }
import ../rules/town { Town }
import ./advice { titles }
import ./words

const list_headings: List<Text> = [
  "Status",
  "Run",
  "Priority",
  "Supplier",
  "Purpose",
  "Limit passed",
  "Run total",
  "Possible explanations",
  "Note",
  "Order",
  "Date",
  "Department",
  "Buyer",
  "Net",
  "Limit on that date",
  "Counted",
]

// There's a row for each order of each entry's group.
pub fn write_list(plan: Plan, book: Logbook, town: Town) -> Text {
  var sheet = start_sheet(list_headings)
  for at, run in plan.this_month + plan.reviewed + plan.waiting {
    review = book.review_of(run.group)
    status: Text = review.decision()?.outcome.label
      else if at < plan.this_month.size { "This month" } else { "Waiting" }
    about_run = [status] + run_cells(run, town)
    for order in run.group.orders {
      sheet += row(about_run, review.note, order_cells(order, run, town))
    }
  }

  sheet
}

fn run_cells(run: Run, town: Town) -> List<Text> {
  [
    "{run.id()}",
    "{score(run, town.limits)}",
    run.group.first().supplier,
    run.group.first().purpose,
    run.level.approver,
    amount(run.total()),
    titles(explain(run, town)).join(" / "),
  ]
}

fn order_cells(order: Order, run: Run, town: Town) -> List<Text> {
  [
    "{order.id}",
    dates.iso(order.day),
    order.department,
    order.buyer,
    amount(order.net),
    amount(town.limits.on(order.day, run.level)),
    if town.limits.allows(order, run.level) { "yes" } else { "no" },
  ]
}

const record_headings: List<Text> = [
  "Date", "Step", "Supplier", "Purpose", "Orders", "Net total", "Note",
]

// There's a row for each step, or one for an entry that has only a note.
pub fn write_record(entries: [Entry]) -> Text {
  var sheet = start_sheet(record_headings)
  for entry in entries {
    (history, note) = (entry.review.history, entry.review.note)
    if history.is_empty() { sheet += row(["", ""] + entry_cells(entry), note, []) }
    for step in history {
      sheet += row(["{step.on}", step.outcome.label] + entry_cells(entry), note, [])
    }
  }

  sheet
}

fn entry_cells(entry: Entry) -> List<Text> {
  [
    entry.orders.first()?.supplier else "",
    entry.orders.first()?.purpose else "",
    words.order_numbers(entry.review.order_ids),
    entry.total().map(amount) else "",
  ]
}

pub fn amount(euros: Euros) -> Text { "{euros}".replace(".", ",") }

// Excel needs the mark to read the umlauts.
pub fn start_sheet(headings: [Text]) -> Text {
  var sheet = "\u{feff}"
  csv.add_exact_row(edit sheet, headings, ';')
  sheet
}

// The writer for people keeps a cell from running as a formula, but quotes every cell of a row that
// has a decimal comma. So a row is written plainly if it has no note, and no cell needed a mark.
fn row(before: [Text], note: Text, after: [Text]) -> Text {
  cells = before + [note] + after
  var writer = csv.Writer.for_people(';')
  writer.write_row(cells)
  guarded = writer.take_text()
  if not note.is_empty() or marks_in(guarded) > cells.sum(cell => marks_in(cell)) { return guarded }

  var plain = ""
  csv.add_exact_row(edit plain, cells, ';')
  plain
}

fn marks_in(text: Str) -> Int { text.bytes.count(byte => byte == '\'') }
