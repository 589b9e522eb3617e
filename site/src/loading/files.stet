// What each of a town's three files has to hold, row by row.
import json { Json }
import time
import unicode
import ../rules/order { Day, Price }
import ../rules/typed_amounts { read_amount }
import ./names { key_of }
import ./sheet { Cells, Reading, read_sheet }

// From 1 January 2000 to 31 December 2099.
pub type FileDay = Day where 10_957 <= it <= 47_481
pub type Amount = Price where it < 1_000_000_000
pub type OrderNumber = Int where 0 <= it <= 999_999_999_999
pub type Name = Text where it.size > 0

// One row of limits, without its date.
pub data LimitAmounts { head: Amount, treasurer: Amount, council: Amount }
  where head < treasurer < council

pub data Terms { supplier: Name, purpose: Name, from: FileDay, to: FileDay } where from <= to

// All of an order but its number.
pub data Details {
  day: FileDay,
  supplier: Name,
  purpose: Name,
  department: Name,
  buyer: Name,
  net: Amount,
  site: Text,
  is_urgent: Bool,
}

pub type Orders = Map<OrderNumber, Details>

pub LimitAmounts is Json
pub Terms is Json
pub Details is Json

pub const limit_columns: List<Text> = ["From", "Department head", "Treasurer", "Council"]
pub const contract_columns: List<Text> = ["Contract", "Supplier", "Purpose", "From", "To"]

pub const order_columns: List<Text> = [
  "Order", "Date", "Supplier", "Purpose", "Department", "Buyer", "Net",
]

pub const optional_order_columns: List<Text> = ["Site", "Urgent"]

pub fn read_limits(bytes: [u8]) -> Reading<FileDay, LimitAmounts> {
  read_sheet(bytes, limit_columns)
    .read("From", (edit cells) => day_in(edit cells, "From"), amounts_in)
}

pub fn read_contracts(bytes: [u8]) -> Reading<Name, Terms> {
  read_sheet(bytes, contract_columns)
    .read("Contract", (edit cells) => name_in(edit cells, "Contract"), terms_in)
}

pub fn read_orders(bytes: [u8], today: Day) -> Reading<OrderNumber, Details> {
  read_sheet(bytes, order_columns, optional_order_columns)
    .read("Order", number_in, (edit cells) => details_in(edit cells, today))
}

// The orders that a file names for removal. Nothing else in their rows is read.
pub type Numbers = Reading<OrderNumber, ()>

pub fn read_numbers(bytes: [u8]) -> Numbers {
  read_sheet(bytes, ["Order"]).read("Order", number_in, (edit _) => some(()))
}

// These three read every cell before they give up, so that a row's problems are all told at once.
fn amounts_in(edit cells: Cells) -> LimitAmounts? {
  head = amount_in(edit cells, "Department head")
  treasurer = amount_in(edit cells, "Treasurer")
  council = amount_in(edit cells, "Council")
  (some(low), some(middle), some(high)) = (head, treasurer, council) else return none
  if low < middle < high {
    return LimitAmounts { head: low, treasurer: middle, council: high }
  }

  cells.report("The amounts have to rise from Department head to Treasurer to Council.")
  none
}

fn terms_in(edit cells: Cells) -> Terms? {
  supplier = name_in(edit cells, "Supplier")
  purpose = name_in(edit cells, "Purpose")
  first = day_in(edit cells, "From")
  last = day_in(edit cells, "To")
  (from, to) = (try first, try last)
  if from <= to {
    return Terms { supplier: try supplier, purpose: try purpose, from, to }
  }

  cells.report("To is before From.")
  none
}

fn details_in(edit cells: Cells, today: Day) -> Details? {
  day = day_in(edit cells, "Date")
  if day is some(it) and it > today { cells.report("Date {cells.text("Date")} is after today.") }
  supplier = name_in(edit cells, "Supplier")
  purpose = name_in(edit cells, "Purpose")
  department = name_in(edit cells, "Department")
  buyer = name_in(edit cells, "Buyer")
  net = amount_in(edit cells, "Net")
  urgent = key_of(cells.text("Urgent"))
  if urgent is not "yes" | "no" | "" { complain(edit cells, "Urgent", "isn’t yes or no") }

  Details {
    day: try day,
    supplier: try supplier,
    purpose: try purpose,
    department: try department,
    buyer: try buyer,
    net: try net,
    site: cells.text("Site"),
    is_urgent: urgent == "yes",
  }
}

fn name_in(edit cells: Cells, column: Str) -> Name? {
  name = Name.of(cells.text(column))
  if name is none { cells.report("{column} is blank.") }
  name
}

fn number_in(edit cells: Cells) -> OrderNumber? {
  text = try name_in(edit cells, "Order")
  if text.size <= 12 and text.parse_digits(10) is some(number) { return OrderNumber.of(number) }

  complain(edit cells, "Order", "isn’t a whole number of up to 12 digits")
  none
}

fn day_in(edit cells: Cells, column: Str) -> FileDay? {
  date = read_date(try name_in(edit cells, column)) else {
    complain(edit cells, column, "isn’t a date such as 31.03.2026 or 2026-03-31")
    return none
  }

  day = FileDay.of(date.day_number())
  if day is none { complain(edit cells, column, "isn’t from 2000 to 2099") }
  day
}

fn read_date(text: Str) -> time.Date? {
  if text.size != 10 { return none }

  match text.split('.').list() {
    [day, month, year] => time.Date.parse("{year}-{month}-{day}")
    else => time.Date.parse(text)
  }
}

const amount_advice =
  "Write an amount like 1234,56 or 1.234,56, with at most two decimals and no € sign."

fn amount_in(edit cells: Cells, column: Str) -> Amount? {
  if name_in(edit cells, column) is some(text) {
    if read_amount(text) is some(euros) and 0 < euros < 1_000_000_000 {
      if not may_have_three_decimals(text) { return euros }
      complain(edit cells, column, "may have three decimals")
    } else {
      complain(edit cells, column, "isn’t an amount above zero and under a billion")
    }
  }

  if not cells.problems.has(amount_advice) { cells.report(amount_advice) }
  none
}

// A net that's worked out from a gross can be 840,336, which an amount field takes for thousands.
// A lone mark only means thousands as a German spreadsheet writes them, from 1.000 to 999.999.
fn may_have_three_decimals(amount: Str) -> Bool {
  [before, after] = amount.replace(",", ".").split('.').list() else return false
  after.size == 3 and (amount.has(',') or before.parse_digits(10) is not some(1..=999))
}

fn complain(edit cells: Cells, column: Str, problem: Str) {
  cells.report("{column} “{unicode.truncate(cells.text(column), 40)}” {problem}.")
}
