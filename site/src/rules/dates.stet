// Dates are written the same way in every browser: in English words, or as a file has them.
import time
import ./order { Day }

const month_names: List<Text> = [
  "Jan", "Feb", "Mar", "Apr", "May", "Jun", "Jul", "Aug", "Sep", "Oct", "Nov", "Dec",
]

pub fn iso(day: Day) -> Text { "{time.Date.from_day_number(day)}" }

pub fn in_words(day: Day) -> Text { "{day_and_month(day)} {time.Date.from_day_number(day).year}" }

pub fn day_and_month(day: Day) -> Text { "{time.Date.from_day_number(day).day} {month(day)}" }

pub fn month(day: Day) -> Text { month_names[time.Date.from_day_number(day).month - 1] }

pub fn span(first: Day, last: Day) -> Text {
  if first == last { in_words(first) } else { "{in_words(first)} to {in_words(last)}" }
}

pub fn years(first: Day, last: Day) -> Text {
  (from, to) = (time.Date.from_day_number(first).year, time.Date.from_day_number(last).year)
  match to - from {
    0 => "in {from}"
    1 => "in {from} and {to}"
    else => "from {from} to {to}"
  }
}

expect iso(20_089) == "2025-01-01"
expect in_words(20_089) == "1 Jan 2025" and in_words(20_818) == "31 Dec 2026"
expect years(20_089, 20_453) == "in 2025" and years(20_088, 20_454) == "from 2024 to 2026"

expect List.filled_by(12, at => month(20_089 + 31 * at)).join(" ")
  == "Jan Feb Mar Apr May Jun Jul Aug Sep Oct Nov Dec"
