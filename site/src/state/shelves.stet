// The logbooks are kept in this browser on two shelves: the invented towns', and Your town's.
import storage
import widgets/toasts
import ../invent/invent { town_names }
import ../loading/own_town { own_name }
import ../rules/record { recorded_orders }
import ../rules/shelf { Shelf, read_shelf }
import ./current
import ./earlier_releases
import ./saving { NotSaved, change_saved, likely_cause }

// No earlier release writes to this key, so none can drop what it doesn't know. What they saved
// stands in until the first change, which carries it over.
const invented_key = "shelf"

live invented_shelf =
  storage.slot(invented_key, earlier_releases.shelf, from_text: read_invented, area: :unsent)

fn read_invented(text: Str) -> Shelf? { read_shelf(text, town_names) }

// Your town's logbook has a key of its own, since an earlier release would take it for damage.
const own_key = "own-shelf"

live own_shelf = storage.slot(own_key, Shelf(), from_text: read_own, area: :unsent)

fn read_own(text: Str) -> Shelf? { read_shelf(text, [own_name]) }

// The shelf that has the logbook of the town on show.
pub live in_use = if current.is_own { @own_shelf.value } else { @invented_shelf.value }
pub live damaged = @invented_shelf.value.damaged + @own_shelf.value.damaged

// The orders in Your town's record, with any that another tab has only just put there.
pub fn own_recorded() -> Set<Int> {
  @own_shelf.read_again()
  recorded_orders(@own_shelf.value.book_of(own_name))
}

pub fn change_in_use(make_change: fn(edit Shelf)) {
  change_or_warn(if current.is_own { :own } else { :invented }, make_change)
}

pub fn discard(text: Str) {
  if @invented_shelf.value.keeps(text) { change_or_warn(:invented, it => it.discard(text)) }
  if @own_shelf.value.keeps(text) { change_or_warn(:own, it => it.discard(text)) }
}

type WhichShelf = invented | own

fn change_or_warn(which: WhichShelf, make_change: fn(edit Shelf)) {
  match which {
    :invented => change_saved(@invented_shelf, invented_key, make_change)
    :own => change_saved(@own_shelf, own_key, make_change)
  } catch NotSaved(_) {
    return warn_not_saved()
  }

  warn_not_saved.stop()
}

// Each key of a note is a change, so a new warning takes the place of the last.
action warn_not_saved() {
  restart if running

  warning = "That change couldn’t be saved, so it wasn’t made. {likely_cause}"
  _ = await toasts.show_with_button(warning, "OK", kind: :error, duration: 0s)
}
