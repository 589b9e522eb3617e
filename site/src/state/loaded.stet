// What has been loaded into Your town is kept in this browser.
import storage
import ../loading/cabinet { Cabinet, FileKind, read_cabinet }
import ../loading/files { Numbers }
import ../loading/ledger { Removal, Tally }
import ../loading/sheet { Refusal }
import ../rules/order { Day }
import ./saving { NotSaved, change_saved, likely_cause }

const storage_key = "own-town"

live saved = storage.slot(storage_key, Cabinet(), from_text: from_saved, area: :unsent)

fn from_saved(text: Str) -> Cabinet? { read_cabinet(text) }

pub live ledger = @saved.value.ledger
pub live damaged = @saved.value.damaged

fn change<R: Owned>(make_change: fn(edit Cabinet) -> R fails Refusal) -> R {
  change_saved(@saved, storage_key, make_change) catch NotSaved(_) {
    fail Refusal { reasons: ["It can’t be saved. {likely_cause}"] }
  }
}

pub fn load(kind: FileKind, bytes: [u8], today: Day, recorded: Set<Int>) -> Tally? {
  change(it => it.load(kind, bytes, today, recorded))
}

// It counts what another tab has only just saved.
pub fn plan_removal(file: Numbers, recorded: Set<Int>) -> Removal {
  @saved.read_again()
  @ledger.plan_removal(file, recorded)
}

pub fn remove(file: Numbers, recorded: Set<Int>, confirmed: Removal) {
  change(it => it.remove(file, recorded, confirmed))
}

pub fn discard(text: Str) { change(it => it.discard(text)) }
