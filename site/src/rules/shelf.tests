const towns: List<Text> = ["Aue", "Berg"]

const sound = `{"reviews":[{"order_ids":[1,2],"note":"Asked"}]}`

fn notes(shelf: Shelf) -> List<Text> {
  shelf.books.keys().flat_map(town => shelf.books[town].reviews.map(it => "{town}: {it.note}"))
}

test "a shelf reads back as it was saved, with whatever text it keeps" (text: Text) {
  shelf = combine([read_earlier(`{"Aue":` + sound + "\}", towns), read_earlier(text, towns)])
  expect read_shelf(json.encode(shelf), towns) == shelf
}

test "a shelf that's changed at one byte is read in full, or is kept" (at: u16, byte: u8) {
  var bytes = json.encode(read_earlier(`{"Berg":7,"Aue":` + sound + "\}", towns)).into_bytes()
  bytes[Int(at) % bytes.size] = byte % 128
  text = bytes.utf8_lossy()
  shelf = read_shelf(text, towns)
  expect shelf.damaged.any(damage => damage.text == text)
    or json.normalize(json.encode(shelf)) == json.normalize(text)
}

test "only the damaged towns are named, and what's understood of them is read" {
  text = `{"Aue":` + sound + `,"Berg":{"revews":[],"reviews_a_month":2}}`
  shelf = read_earlier(text, towns)
  expect notes(shelf) == ["Aue: Asked"] and shelf.books["Berg"].reviews_a_month == 2
  expect shelf.damaged == [Damage { text, towns: ["Berg"] }]
}

test "damage to the list of kept texts costs no town its logbook" {
  text = `{"books":{"Aue":` + sound + `},"damaged":[7]}`
  shelf = read_shelf(text, towns)
  expect notes(shelf) == ["Aue: Asked"] and shelf.damaged == [Damage { text, towns: [] }]
}

test "the newest logbook that can be read stands, and a text is kept once" {
  texts: List<Text> = [
    `{"Aue":` + sound + `,"Berg":` + sound + "\}",
    "?",
    `{"Aue":` + sound.replace("Asked", "Heard") + "\}",
    "?",
  ]
  shelf = combine(texts.map(text => read_earlier(text, towns)))
  expect notes(shelf) == ["Aue: Heard", "Berg: Asked"]
  expect shelf.damaged == [Damage { text: "?", towns: [] }]
}
