import time
import ../rules/logbook { Review, Step }
import ../rules/groups { Group }
import ../rules/runs { find_run }
import ../rules/samples { sample, sample_town }
import ../loading/names { tidy }

const pieces: List<Text> = ["=", "+", "-", "@", ";", ",", "\"", "\n", "\t", " ", "A1", "Straße"]

test "any note is one whole cell of each of its rows, and no formula" (picks: List<u8>) {
  note = picks.map(pick => pieces[Int(pick) % pieces.size]).join("")
  step = Step { outcome: :referred, on: time.Date.from_day_number(0) }
  history = List.filled(each(0, 2), step)
  review = Review { order_ids: [1], note, history }
  text = write_record([Entry { review, orders: [sample(1, 0, 1234.50)], is_regrouped: false }])

  rows = csv.rows(text, ';')[1..]
  expect rows.size == max(history.size, 1)
  for cells in rows {
    expect cells.size == 7 and cells[5] == "1234,50" and csv.unescape_formula(cells[6]) == note
    expect ["=", "@", "+A", "-A", "\t"].all(sign => not cells[6].starts_with(sign))
  }
}

// Both downloads for a run in which one kind of name is this text.
fn downloads_with(name: Text, kind: Int) -> List<Text> {
  orders = [sample(1, 0, 600), sample(2, 0, 600.50)].map(order => match kind {
    0 => Order { ..order, supplier: name }
    1 => Order { ..order, purpose: name }
    2 => Order { ..order, department: name }
    else => Order { ..order, buyer: name }
  })

  run = find_run(Group { orders }, sample_town.limits) else panic("these orders are a run")
  review = Review { order_ids: [1, 2] }
  [
    write_list(Plan { this_month: [run], waiting: [], reviewed: [] }, Logbook(), sample_town),
    write_record([Entry { review, orders, is_regrouped: false }]),
  ]
}

test "any loaded name is one whole cell, and no formula" (picks: List<u8>) {
  name = tidy(picks.map(pick => (pieces + ["'"])[Int(pick) % (pieces.size + 1)]).join(""))
  kind = each(0..4)
  downloads = downloads_with(name, kind)
  expect csv.unescape_formula(csv.rows(downloads[0], ';')[1][[3, 4, 11, 12][kind]]) == name
  for cell in downloads.flat_map(text => csv.rows(text, ';').flat_map(cells => cells)) {
    expect ["=", "@", "+A", "-A"].all(sign => not cell.starts_with(sign))
  }
}

test "a name that's harmless leaves its row without quotes" {
  for text in downloads_with("Kfz-Technik O'Neil & Co., Süd", 0) { expect not text.has('"') }
  for text in downloads_with("Bau,=1+1", 0) { expect not text.contains(",=") }
}
