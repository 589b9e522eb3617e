import ../rules/logbook { Review, Step }
import ../rules/samples { sample }

const pieces: List<Text> = ["=", "+", "-", "@", ";", ",", "\"", "\n", "\t", " ", "A1", "Straße"]

test "any note is one whole cell of each of its rows, and no formula" (picks: List<u8>) {
  note = picks.map(pick => pieces[Int(pick) % pieces.size]).join("")
  step = Step { outcome: :referred, on: time.Date.from_day_number(0) }
  history = List.filled(each(0, 2), step)
  review = Review { order_ids: [1], note, history }
  text = write_record([Entry { review, orders: [sample(1, 0, 1234.50)], is_regrouped: false }])

  rows = csv.rows(text, ';')[1..]
  expect rows.size == max(history.size, 1)
  for cells in rows {
    expect cells.size == 7 and cells[5] == "1234,50" and csv.unescape_formula(cells[6]) == note
    expect ["=", "@", "+A", "-A", "\t"].all(sign => not cells[6].starts_with(sign))
  }
}
