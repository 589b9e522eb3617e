// Every town's logbook, and every saved text that couldn't be read in full.
import json { Json }
import ./damage { Damage, members_of, read_fully, remains_of }
import ./groups { Group }
import ./logbook { Capacity, Logbook, Step, keeps_every_step }

// Only this file can write these, so its claims cover every change to them.
pub type Shelf { books: Map<Text, Logbook>, pub readonly damaged: List<Damage> }
  claim every method {
    every town, was in old @books {
      @books.get(town) is some(now) and keeps_every_step(was.reviews, now.reviews)
    }
  }
  claim every method except [discard] { @damaged == old @damaged }

pub Shelf is Json { is_saved = true }

pub fn Shelf.new() -> Shelf { Shelf { books: Map(), damaged: [] } }

pub fn Shelf.book_of(self, town: Str) -> Logbook { @books.get(town) else Logbook() }

spec fn differ_only_in(town: Str, was: Shelf, now: Shelf) -> Bool {
  every other: Text {
    other == town or now.books.get(other) == was.books.get(other)
  }
}

pub fn Shelf.set_capacity(edit self, town: Str, reviews_a_month: Capacity) {
  claim differ_only_in(town, old self, self)

  @books.get_or_insert(town, Logbook()).reviews_a_month = reviews_a_month
}

pub fn Shelf.write_note(edit self, town: Str, group: Group, note: Str) {
  claim @book_of(town).review_of(group).note == note
  claim differ_only_in(town, old self, self)

  @books.get_or_insert(town, Logbook()).write_note(group, note)
}

pub fn Shelf.add_step(edit self, town: Str, group: Group, step: Step) {
  claim @book_of(town).review_of(group).history
    == (old self).book_of(town).review_of(group).history + [step]
  claim differ_only_in(town, old self, self)

  @books.get_or_insert(town, Logbook()).add_step(group, step)
}

pub fn Shelf.keeps(self, text: Str) -> Bool { @damaged.any(damage => damage.text == text) }

pub fn Shelf.discard(edit self, text: Str) {
  claim @damaged == (old @damaged).filter(damage => damage.text != text)
  claim identical(@books, old @books)

  @damaged.retain(damage => damage.text != text)
}

spec fn is_kept(text: Str, shelf: Shelf) -> Bool {
  any damage in shelf.damaged { damage.text == text }
}

// Each town gets its newest logbook, and each damaged text is kept once.
pub fn combine(oldest_first: [Shelf]) -> Shelf {
  claim every shelf in oldest_first {
    every damage in shelf.damaged { is_kept(damage.text, result) }
  }

  var books = Map<Text, Logbook>(), damaged = List<Damage>()
  for shelf in oldest_first {
    for town, book in shelf.books { books[town] = book }
    for damage in shelf.damaged {
      if not damaged.has(damage) { damaged.push(damage) }
    }
  }

  Shelf { books, damaged }
}

pub fn read_shelf(text: Str, towns: [Text]) -> Shelf {
  claim is_kept(text, result) or (json.decode_saved<Shelf>(text) returns whole and whole == result)

  if read_fully<Shelf>(text) is some(shelf) and are_known(shelf.books, towns) { return shelf }

  remains = remains_of(text, "books")
  salvaged = salvage(text, remains.contents, towns)
  Shelf { books: salvaged.books, damaged: remains.older_damage + salvaged.damaged }
}

// Earlier releases saved just the logbooks.
pub fn read_earlier(text: Str, towns: [Text]) -> Shelf {
  claim is_kept(text, result)
    or (json.decode_saved<Map<Text, Logbook>>(text) returns whole and whole == result.books)

  if read_fully<Map<Text, Logbook>>(text) is some(books) and are_known(books, towns) {
    return Shelf { books, damaged: [] }
  }

  salvage(text, text, towns)
}

// Keeps `text`, and reads each town that it can from `books_text`, which is part of it.
fn salvage(text: Str, books_text: Str, towns: [Text]) -> Shelf {
  // Whether a town is read depends on its own part alone.
  claim every town, saved in members_of(books_text) {
    if towns.has(town) and json.try_decode<Logbook>(saved.text()) is some(book) {
      result.books.get(town) == book
    }
  }

  var books = Map<Text, Logbook>(), damaged_towns = List<Text>()
  for town, saved in members_of(books_text) {
    if not towns.has(town) { continue }
    if json.try_decode<Logbook>(saved.text()) is some(book) { books[town] = book }
    if read_fully<Logbook>(saved.text()) is none { damaged_towns.push(town) }
  }

  Shelf { books, damaged: [Damage { text, towns: damaged_towns }] }
}

fn are_known(books: Map<Text, Logbook>, towns: [Text]) -> Bool {
  books.all((town, _) => towns.has(town))
}
