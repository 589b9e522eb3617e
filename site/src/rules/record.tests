import json
import time
import ./logbook { Outcome, Step }
import ./samples { sample_group }

const all_orders = sample_group([(0, 100), (1, 200), (2, 400), (3, 800.01)]).orders

fn group_of(ids: [Int]) -> Group { Group { orders: all_orders.filter(it => ids.has(it.id)) } }

fn step_on(day: Str, outcome: Outcome) -> Step {
  Step { outcome, on: time.Date.parse(day) else panic("that's a date") }
}

test "entries go by their last step's date, then by lowest order, and notes alone come last" {
  var book = Logbook()
  book.write_note(group_of([2]), "Asked")
  book.write_note(group_of([1]), "Asked")
  book.add_step(group_of([3, 4]), step_on("2026-12-01", :referred))
  book.add_step(group_of([2, 3]), step_on("2026-12-31", :explained))
  book.add_step(group_of([1, 2, 3]), step_on("2026-12-31", :referred))
  book.add_step(group_of([1, 2]), step_on("2026-12-31", :referred))
  book.add_step(group_of([4]), step_on("1969-01-01", :explained))
  book.add_step(group_of([3, 4]), step_on("2027-01-01", :reopened))
  book.write_note(group_of([3]), "Deleted again")
  book.write_note(group_of([3]), "")

  expect make_record(book, all_orders, []).map(it => json.encode(it.review.order_ids)).join(" ")
    == "[3,4] [1,2] [1,2,3] [2,3] [4] [1] [2]"
}

test "an entry is regrouped if its orders have lost one or gained one, and keeps its total" {
  var book = Logbook()
  book.write_note(group_of([2, 3, 4]), "Asked")
  (now, is_regrouped) =
    each((group_of([2, 3, 4]), false), (group_of([2, 3]), true), (group_of([1, 2, 3, 4]), true))
  entry = make_record(book, all_orders, [now])[0]
  expect entry.is_regrouped == is_regrouped and entry.total() == 1400.01
}

test "a review of orders that the town doesn't have is listed, but is given no total" {
  book = json.decode<Logbook>(
    `{"reviews":[{"order_ids":[1,9],"note":"a"},{"order_ids":[],"note":"b"},{"order_ids":[2]}]}`
  )
  record = make_record(book, all_orders, [])
  expect record.size == 2 and record.all(entry => entry.total() is none)
}
