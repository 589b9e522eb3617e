// What has been loaded into Your town is kept in this browser.
import storage
import ../loading/cabinet { Cabinet, FileKind, LoadEffect, read_cabinet }
import ../loading/files { Numbers }
import ../loading/ledger { Removal }
import ../loading/sheet { Refusal }
import ../rules/order { Day }
import ./saving { NotSaved, change_saved, likely_cause }

const cabinet_key = "own-town"

live cabinet = storage.slot(cabinet_key, Cabinet(), from_text: from_text, area: :unsent)

fn from_text(text: Str) -> Cabinet? { read_cabinet(text) }

pub live ledger = @cabinet.value.ledger
pub live damaged = @cabinet.value.damaged

fn change_or_refuse<R: Owned>(make_change: fn(edit Cabinet) -> R fails Refusal) -> R {
  change_saved(@cabinet, cabinet_key, make_change) catch NotSaved(_) {
    fail Refusal { reasons: ["It can’t be saved. {likely_cause}"] }
  }
}

pub fn load(kind: FileKind, bytes: [u8], today: Day, recorded: Set<Int>) -> LoadEffect {
  change_or_refuse(it => it.load(kind, bytes, today, recorded))
}

// It counts what another tab has only just saved.
pub fn plan_removal(file: Numbers, recorded: Set<Int>) -> Removal {
  @cabinet.read_again()
  @ledger.plan_removal(file, recorded)
}

pub fn remove(file: Numbers, recorded: Set<Int>, confirmed: Removal) {
  change_or_refuse(it => it.remove(file, recorded, confirmed))
}

// Nothing catches this one's `NotSaved`, so the page only says that something went wrong.
pub fn discard(text: Str) { change_saved(@cabinet, cabinet_key, it => it.discard(text)) }
