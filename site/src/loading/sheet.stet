// A file as a German spreadsheet saves it, cut into numbered rows with named cells.
import csv
import ./names { key_of, tidy }

// `number` is the one that a spreadsheet shows beside the row.
pub data Fault { key number: Int, problems: List<Text> }

// Why a file isn't loaded. `reasons` are about the whole file, and `faults` are in row order.
pub data Refusal { reasons: List<Text> = [], faults: List<Fault> = [] }

// A row whose cells can't be told apart has a `problem`.
data Line { number: Int, cells: List<Text>, problem: Text? = none }

// `places` has the position of each column that was asked for and found. No line is blank.
pub type Sheet { places: Map<Text, Size>, width: Size, lines: List<Line> }

pub fn read_sheet(bytes: [u8], required: [Text], optional: [Text] = []) -> Sheet {
  lines = split_rows(decode(bytes))
  header = lines.first() else fail Refusal { reasons: ["The file is empty."] }
  if header.problem is some(problem) {
    fail Refusal { faults: [Fault { number: header.number, problems: [problem] }] }
  }

  headings = header.cells.map(cell => key_of(cell))
  var places = Map<Text, Size>(), reasons = List<Text>()
  for column in required + optional {
    if headings.find(key_of(column)) is some(at) {
      places[column] = at
      if headings[at + 1..].has(headings[at]) { reasons.push("It has the column {column} twice.") }
    } else if required.has(column) {
      reasons.push("It lacks the column {column}.")
    }
  }

  if places.is_empty() {
    which = if required.size + optional.size > 1 { "them" } else { "its columns" }
    reasons.push("Its first row has to name {which}, between semicolons.")
  }

  if not reasons.is_empty() { fail Refusal { reasons } }
  Sheet { places, width: headings.size, lines: lines[1..] }
}

pub fn Sheet.row_count(self) -> Size { @lines.size }

// One row's cells, and what has been found wrong with them so far.
pub type Cells { by_column: Map<Text, Text>, pub readonly problems: List<Text> = [] }

// A column that the file or the row leaves out is blank.
pub fn Cells.text(self, column: Str) -> Text { @by_column.get(column) else "" }

pub fn Cells.report(edit self, problem: Str) { @problems.push(problem) }

pub data Row<T> { number: Int, value: T }

// A file's sound rows, by the cell that may only come once, and its faulty ones.
pub data Reading<K: Key, T> { rows: Map<K, Row<T>>, faults: List<Fault> }

// A reader that returns none has to report why.
pub fn Sheet.read<K: Key + Copy + Owned, T: Copy + Owned>(
  self,
  key_column: Str,
  read_key: fn(edit Cells) -> K?,
  read_rest: fn(edit Cells) -> T?,
) -> Reading<K, T> {
  // No row is skipped, and none takes the place of another.
  claim result.rows.size + result.faults.size == @row_count()

  var rows = Map<K, Row<T>>(), faults = List<Fault>(), first_seen = Map<K, Int>()
  for done, line in @lines {
    invariant rows.size + faults.size == done
    invariant every key, _ in rows { first_seen.has(key) }

    if @misshapen(line) is some(problem) {
      faults.push(Fault { number: line.number, problems: [problem] })
      continue
    }

    var cells = Cells { by_column: Map() }
    for column, at in @places { cells.by_column[column] = line.cells.get(at) else "" }

    found = read_key(edit cells)
    earlier = if found is some(it) { first_seen.get(it) } else { none }
    if earlier is some(number) {
      cells.report("{key_column} {cells.text(key_column)} is already in row {number}.")
    }

    rest = read_rest(edit cells)
    if found is some(it) and earlier is none {
      first_seen[it] = line.number
      if rest is some(value) and cells.problems.is_empty() {
        rows[it] = Row { number: line.number, value }
        continue
      }
    }

    faults.push(Fault { number: line.number, problems: cells.problems })
  }

  Reading { rows, faults }
}

// A name or an amount may have been cut in two. The extra cell is then the row's last, which may
// well be blank.
fn Sheet.misshapen(self, line: Line) -> Text? {
  if line.cells.size > @width {
    return "It has more cells than the first row. A cell with a semicolon needs quotes."
  }

  line.problem
}

fn split_rows(text: Str) -> List<Line> {
  strict = csv.repair(text, ';', csv.Leniency { quotes: :allow_bare })
  var reader = csv.line_reader(';'), lines = List<Line>(), number = 1
  for text_line in strict.split('\n') {
    match reader.add_line(text_line) {
      :row => {
        cells = reader.row.map(cell => tidy(cell))
        if cells.any(cell => cell != "") { lines.push(Line { number, cells }) }
      }
      :invalid(kind) => lines.push(unreadable(number, kind))
      :need_input => {}
    }

    if not reader.is_mid_row() { number += 1 }
  }

  if reader.end() is :invalid(kind) { lines.push(unreadable(number, kind)) }
  lines
}

fn unreadable(number: Int, kind: csv.ErrorKind) -> Line {
  Line { number, cells: [], problem: "It isn’t CSV, since {kind.message()}." }
}

// Windows-1252 has these from 0x80 on, and is otherwise Latin-1.
const windows_extras: List<Char> =
  "€\u{81}‚ƒ„…†‡ˆ‰Š‹Œ\u{8d}Ž\u{8f}\u{90}‘’“”•–—˜™š›œ\u{9d}žŸ".chars.list()

fn decode(bytes: [u8]) -> Text {
  if bytes.utf8() is some(text) { return text.strip_prefix("\u{feff}") else text }

  var text = ""
  for byte in bytes {
    text.push_char(if byte is 0x80..=0x9f { windows_extras[byte - 0x80] } else { Char(byte) })
  }

  text
}
