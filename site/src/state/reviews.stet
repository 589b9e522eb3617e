// Each town's logbook is kept in this browser.
import locale
import storage
import time
import ../rules/groups { Group }
import ../rules/logbook { Capacity, Decision, Logbook, Verdict }
import ./focus
import ./records

const saved_as = "logbooks"

// Only `:unsent` outlasts a crash. Earlier releases saved in `:local`, so that stands in until the
// first change, which carries it over.
live earlier = storage.slot(saved_as, Map<Text, Logbook>())
live by_town = storage.slot(saved_as, @earlier.value, area: :unsent)

pub live is_unreadable =
  @by_town.is_unreadable or (@by_town.found is none and @earlier.is_unreadable)

pub fn saved_text() -> Text? {
  Storage.get(:unsent, saved_as) else Storage.get(:local, saved_as)
}

pub var today = read_date()

pub live book = @by_town.value.get(records.town.name) else Logbook()
pub live plan = @book.plan(focus.shown_runs, @today)

fn read_date() -> time.Date { locale.local_date(Clock.now()) else time.date(Clock.now()) }

// The page may be left open into a new month.
task follow_date {
  loop {
    await sleep(1m)
    @today = read_date()
  }
}

pub fn set_capacity(reviews_a_month: Capacity) {
  town = records.town.name
  @by_town.change(it => it.get_or_insert(town, Logbook()).reviews_a_month = reviews_a_month)
}

pub fn write_note(group: Group, note: Str) {
  town = records.town.name
  @by_town.change(it => it.get_or_insert(town, Logbook()).write_note(group, note))
}

// With no verdict, the group is open again.
pub fn decide(group: Group, verdict: Verdict?, click: PointerEvent) {
  // No decision is made, changed or erased by the second half of a double click.
  proved require click.click_count < 2

  @today = read_date()
  town = records.town.name
  decision = verdict.map(chosen => Decision { verdict: chosen, on: @today })
  @by_town.change(it => it.get_or_insert(town, Logbook()).decide(group, decision))
}
