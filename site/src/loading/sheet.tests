// Reads the columns Id and Name, and gives each row's number with its name or its problems.
fn outline(bytes: [u8]) -> List<Text> {
  reading = read_sheet(bytes, ["Id"], ["Name"])
    .read("Id", (edit cells) => some(cells.text("Id")), (edit cells) => some(cells.text("Name")))
  reading.rows.map((id, row) => "{row.number}: {id} {row.value}")
    + reading.faults.map(fault => "{fault.number}: {fault.problems.join(" ")}")
}

test "columns come in any order, and others are ignored" {
  expect outline("\u{feff}\"Name\";Other;; id ;Other\nAue;x;;1;y") == ["2: 1 Aue"]
  expect outline("Id\n1") == ["2: 1 "] and outline("Id;Name\n1") == ["2: 1 "]
  expect outline("Id;Name\r\n").is_empty()
}

test "rows have a spreadsheet's numbers, whatever ends a line" {
  lines: List<Text> = [
    "", "Id;Name", "1;\"Lenz;", "", "\"\"Söhne\"\"\"", "", " ;;", "2;12\" Rohr", "",
  ]
  expect outline(lines.join(each("\n", "\r\n", "\r"))) == [`3: 1 Lenz; "Söhne"`, `6: 2 12" Rohr`]
}

test "a file that isn't UTF-8 is read as Windows-1252" {
  expect outline(concat(["Id;Name\n1;", [0x80, 0x84, 0xd6, 0xdf, 0x93, 0x96, 0x8a, 0x9f]]))
    == ["2: 1 €„Öß“–ŠŸ"]
}

test "a file without its columns is refused" {
  expect outline(each("", "\n;;\n")) fails Refusal { reasons: ["The file is empty."], .. }
  expect outline("Name\nAue") fails Refusal { reasons: ["It lacks the column Id."], .. }
  expect outline("Id;Name;NAME") fails Refusal { reasons: ["It has the column Name twice."], .. }
  expect outline("Id,Name") fails Refusal {
    reasons: ["It lacks the column Id.", "Its first row has to name them, between semicolons."],
    ..,
  }
}

test "a repeat or a misshapen row is faulty, and the rows after it are still read" {
  expect outline(
    "Id;Name\n1;Aue\n1;Berg\n2;Lenz; Söhne\n3;\"A\"ue\n4;Aue;;\n5;Aue\n6;\"Aue\n7;Berg"
  )
    == [
      "2: 1 Aue",
      "7: 5 Aue",
      "3: Id 1 is already in row 2.",
      "4: It has more cells than the first row. A cell with a semicolon needs quotes.",
      "5: It isn’t CSV, since {csv.ErrorKind.text_after_quote.message()}.",
      "6: It has more cells than the first row. A cell with a semicolon needs quotes.",
      "8: It isn’t CSV, since a quote isn't closed.",
    ]
}

test "any cell that a spreadsheet quotes is read back in its own row" (names: List<Text>) {
  var text = "Id;Name\r\n"
  for at, name in names { csv.add_exact_row(edit text, ["{at}", name], ';') }
  expect outline(text) == List.filled_by(names.size, at => "{at + 2}: {at} {tidy(names[at])}")
}

table Cell | written: Str {
  word     | "Aue"
  blank    | ""
  spaces   | " "
  quoted   | `"Lenz; Söhne"`
  quotes   | `""`
}

test "a row that isn't wholly blank is read exactly if it's no wider than the first" (
  cells: List<Cell>,
) {
  first_row = each("Id", "Id;Name", "Id;Name;;")
  row = cells.map(cell => Text(cell.written)).join(";")
  reading = read_sheet("{first_row}\n{row}{each("", "\r\n")}", ["Id"])
    .read("Id", (edit _) => some(1), (edit _) => some(()))

  expect (reading.rows.size, reading.faults.size)
    == if not cells.any(cell => cell is :word | :quoted) {
      (0, 0)
    } else if cells.size <= first_row.split(';').list().size {
      (1, 0)
    } else {
      (0, 1)
    }
}

test "no bytes make it panic" (bytes: List<u8>) {
  _ = outline(concat(["Id;Name\n", bytes])) catch Refusal(_) { panic("its first row is sound") }
}
