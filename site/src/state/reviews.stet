// Each town's logbook is kept in this browser.
import locale
import storage
import time
import widgets/toasts
import ../invent/invent { town_names }
import ../loading/own_town { own_name }
import ../rules/groups { Group }
import ../rules/logbook { Capacity, Outcome, Step }
import ../rules/record { recorded_orders }
import ../rules/shelf { Shelf, combine, read_earlier, read_shelf }
import ./focus
import ./records
import ./saving { NotSaved, change_saved, likely_cause }

const shelf_key = "shelf"
const own_key = "own-shelf"

// Earlier releases saved under "logbooks", at first in `:local`, and moved a text that they
// couldn't read to "logbooks.unread". These stand in until the first change, which carries them
// over.
live local_unread = storage.slot("logbooks.unread", Shelf(), from_text: from_earlier)
live local = storage.slot("logbooks", Shelf(), from_text: from_earlier)

live unsent_unread =
  storage.slot("logbooks.unread", Shelf(), from_text: from_earlier, area: :unsent)

live unsent = storage.slot("logbooks", Shelf(), from_text: from_earlier, area: :unsent)
live earlier = combine([@local_unread.value, @local.value, @unsent_unread.value, @unsent.value])

// The key is new so that an earlier release, which would drop what it doesn't know, never writes to
// it.
live saved = storage.slot(shelf_key, @earlier, from_text: from_saved, area: :unsent)

fn from_earlier(text: Str) -> Shelf? { read_earlier(text, town_names) }

fn from_saved(text: Str) -> Shelf? { read_shelf(text, town_names) }

// Your town's logbook has a key of its own, since an earlier release would take it for damage.
live own = storage.slot(own_key, Shelf(), from_text: from_own, area: :unsent)

fn from_own(text: Str) -> Shelf? { read_shelf(text, [own_name]) }

type Owner = invented_towns | own_town

fn change(owner: Owner, make_change: fn(edit Shelf)) {
  match owner {
    :invented_towns => change_saved(@saved, shelf_key, make_change)
    :own_town => change_saved(@own, own_key, make_change)
  } catch NotSaved(_) {
    return warn_of_refusal()
  }

  warn_of_refusal.stop()
}

fn change_shelf(make_change: fn(edit Shelf)) {
  change(if records.is_own { :own_town } else { :invented_towns }, make_change)
}

// Each key of a note is a change, so a new warning takes the place of the last.
action warn_of_refusal() {
  restart if running

  warning = "That change couldn’t be saved, so it wasn’t made. {likely_cause}"
  _ = await toasts.show_with_button(warning, "OK", kind: :error, duration: 0s)
}

pub live damaged = @saved.value.damaged + @own.value.damaged

pub fn discard(text: Str) {
  if @saved.value.keeps(text) { change(:invented_towns, it => it.discard(text)) }
  if @own.value.keeps(text) { change(:own_town, it => it.discard(text)) }
}

// The orders in Your town's record, with any that another tab has only just put there.
pub fn own_recorded() -> Set<Int> {
  @own.read_again()
  recorded_orders(@own.value.book_of(own_name))
}

pub var today = read_date()

pub live book = (if records.is_own { @own.value } else { @saved.value }).book_of(records.town.name)
pub live plan = @book.plan(focus.shown_runs, @today)

pub fn read_date() -> time.Date { locale.local_date(Clock.now()) else time.date(Clock.now()) }

// The page may be left open into a new month.
task follow_date {
  loop {
    await sleep(1m)
    @today = read_date()
  }
}

pub fn set_capacity(reviews_a_month: Capacity) {
  town = records.town.name
  change_shelf(it => it.set_capacity(town, reviews_a_month))
}

pub fn write_note(group: Group, note: Str) {
  town = records.town.name
  change_shelf(it => it.write_note(town, group, note))
}

pub fn decide(group: Group, outcome: Outcome, click: PointerEvent) {
  // No step is added by the second half of a double click.
  proved require click.click_count < 2

  @today = read_date()
  town = records.town.name
  step = Step { outcome, on: @today }
  change_shelf(it => it.add_step(town, group, step))
}
