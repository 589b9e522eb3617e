// Each town's logbook is kept in this browser.
import locale
import storage
import time
import ../invent/invent { town_names }
import ../rules/groups { Group }
import ../rules/logbook { Capacity, Outcome, Step }
import ../rules/shelf { Shelf, combine, read_earlier, read_shelf }
import ./focus
import ./records

// Earlier releases saved under "logbooks", at first in `:local`, and moved a text that they
// couldn't read to "logbooks.unread". These stand in until the first change, which carries them
// over.
live local_unread = storage.slot("logbooks.unread", Shelf(), from_text: from_earlier)
live local = storage.slot("logbooks", Shelf(), from_text: from_earlier)

live unsent_unread =
  storage.slot("logbooks.unread", Shelf(), from_text: from_earlier, area: :unsent)

live unsent = storage.slot("logbooks", Shelf(), from_text: from_earlier, area: :unsent)
live earlier = combine([@local_unread.value, @local.value, @unsent_unread.value, @unsent.value])

// Only `:unsent` outlasts a crash. The key is new so that an earlier release, which would drop what
// it doesn't know, never writes to it.
live saved = storage.slot("shelf", @earlier, from_text: from_saved, area: :unsent)

fn from_earlier(text: Str) -> Shelf? { read_earlier(text, town_names) }

fn from_saved(text: Str) -> Shelf? { read_shelf(text, town_names) }

pub live damaged = @saved.value.damaged

pub fn discard(text: Str) { @saved.change(it => it.discard(text)) }

pub var today = read_date()

pub live book = @saved.value.book_of(records.town.name)
pub live plan = @book.plan(focus.shown_runs, @today)

fn read_date() -> time.Date { locale.local_date(Clock.now()) else time.date(Clock.now()) }

// The page may be left open into a new month.
task follow_date {
  loop {
    await sleep(1m)
    @today = read_date()
  }
}

pub fn set_capacity(reviews_a_month: Capacity) {
  town = records.town.name
  @saved.change(it => it.set_capacity(town, reviews_a_month))
}

pub fn write_note(group: Group, note: Str) {
  town = records.town.name
  @saved.change(it => it.write_note(town, group, note))
}

pub fn decide(group: Group, outcome: Outcome, click: PointerEvent) {
  // No step is added by the second half of a double click.
  proved require click.click_count < 2

  @today = read_date()
  town = records.town.name
  step = Step { outcome, on: @today }
  @saved.change(it => it.add_step(town, group, step))
}
