// The logbooks that earlier releases saved, which are only ever read. They saved under "logbooks",
// at first in `:local`, and moved a text that they couldn't read to "logbooks.unread".
import storage
import ../invent/invent { town_names }
import ../rules/shelf { Shelf, combine, read_earlier }

live oldest_unread = storage.slot("logbooks.unread", Shelf(), from_text: from_text)
live oldest = storage.slot("logbooks", Shelf(), from_text: from_text)
live later_unread = storage.slot("logbooks.unread", Shelf(), from_text: from_text, area: :unsent)
live later = storage.slot("logbooks", Shelf(), from_text: from_text, area: :unsent)

fn from_text(text: Str) -> Shelf? { read_earlier(text, town_names) }

pub live shelf = combine([@oldest_unread.value, @oldest.value, @later_unread.value, @later.value])
