// Every town's logbook, and every saved text that couldn't be read in full. They're saved as one
// value, so no save can replace such a text without also keeping it.
import json { Json, RawJson }
import ./logbook { Logbook }

// `text` is all that was saved. `towns` is empty if the damage can't be put down to any.
pub data Damage { text: Text, towns: List<Text> }

pub Damage is Json

pub type Shelf { pub books: Map<Text, Logbook>, pub readonly damaged: List<Damage> }

pub Shelf is Json { is_saved = true }

pub fn Shelf.new() -> Shelf { Shelf { books: Map(), damaged: [] } }

pub fn Shelf.discard(edit self, text: Str) { @damaged.retain(damage => damage.text != text) }

// Each town gets its newest logbook, and each damaged text is kept once.
pub fn combine(oldest_first: [Shelf]) -> Shelf {
  var books = Map<Text, Logbook>(), damaged = List<Damage>()
  for shelf in oldest_first {
    for town, book in shelf.books { books[town] = book }
    for damage in shelf.damaged {
      if not damaged.has(damage) { damaged.push(damage) }
    }
  }

  Shelf { books, damaged }
}

pub fn read_shelf(text: Str, towns: [Text]) -> Shelf {
  if read_fully<Shelf>(text) is some(shelf) and are_known(shelf.books, towns) { return shelf }

  parts = split(text)
  damaged = json.try_decode<List<Damage>>(parts.get("damaged")?.text() else "") else []
  salvaged = salvage(text, parts.get("books")?.text() else "", towns)
  Shelf { books: salvaged.books, damaged: damaged + salvaged.damaged }
}

// Earlier releases saved just the logbooks.
pub fn read_earlier(text: Str, towns: [Text]) -> Shelf {
  if read_fully<Map<Text, Logbook>>(text) is some(books) and are_known(books, towns) {
    return Shelf { books, damaged: [] }
  }

  salvage(text, text, towns)
}

// Keeps `text`, and reads each town that it can from `books_text`, which is part of it.
fn salvage(text: Str, books_text: Str, towns: [Text]) -> Shelf {
  var books = Map<Text, Logbook>(), damaged_towns = List<Text>()
  for town, saved in split(books_text) {
    if not towns.has(town) { continue }
    if json.try_decode<Logbook>(saved.text()) is some(book) { books[town] = book }
    if read_fully<Logbook>(saved.text()) is none { damaged_towns.push(town) }
  }

  Shelf { books, damaged: [Damage { text, towns: damaged_towns }] }
}

// Unlike `try_decode`, this refuses a name that it doesn't know, which may be a garbled "note".
fn read_fully<T: Json + Owned>(text: Str) -> T? {
  json.decode_saved<T>(text) catch json.Error(_) { return none }
}

fn are_known(books: Map<Text, Logbook>, towns: [Text]) -> Bool {
  books.all((town, _) => towns.has(town))
}

// The members of a JSON object, or nothing if the text isn't one.
fn split(text: Str) -> Map<Text, RawJson> { json.try_decode<Map<Text, RawJson>>(text) else Map() }
