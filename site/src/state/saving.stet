// A slot's own `change` would go on showing what it had failed to save. So the officer's work is
// written to the storage itself, and the page only ever shows what's read back from there.
import json { Json }
import ../loading/sheet { Refusal }

pub const likely_cause = "This browser’s storage may be full or blocked."

// `key`, `default` and `from_text` are those of a slot, which the caller then has to read again.
pub fn change_saved<T: Json + Copy + Owned, R: Owned>(
  key: Str,
  default: T,
  from_text: fn(Str) -> T?,
  make_change: fn(edit T) -> R fails Refusal,
) -> R {
  text = Storage.get(:unsent, key)
  var value = (if text is some(it) { from_text(it) } else { none }) else default
  answer = make_change(edit value)
  if not Storage.set_if_unchanged(:unsent, key, text, json.encode(value)) {
    fail Refusal { reasons: ["It can’t be saved. {likely_cause}"] }
  }

  answer
}
