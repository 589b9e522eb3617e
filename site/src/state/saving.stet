// How the officer's work is saved. It's all in `:unsent`, since only that outlasts a crash.
import json { Json }
import storage

// The storage didn't take a change, so it wasn't made.
pub data NotSaved {}

pub const likely_cause = "This browser’s storage may be full or blocked."

// A slot's own `change` would go on showing what it had failed to save. So this writes to the
// storage itself, and the slot only ever shows what it reads back from there.
//
// `key` is the slot's, which a slot doesn't tell. A helper could hold both, but Stet only guards a
// key against being renamed where `storage.slot` is given a constant.
pub fn change_saved<T: Json + Copy + Owned, R: Owned, E>(
  slot: storage.slot<T>,
  key: Str,
  make_change: fn(edit T) -> R fails E,
) -> R fails E | NotSaved {
  // Another tab may have only just saved.
  text = Storage.get(:unsent, key)
  slot.read_again()

  var value = copy slot.value
  answer = make_change(edit value)
  if not Storage.set_if_unchanged(:unsent, key, text, json.encode(value)) { fail NotSaved {} }
  slot.read_again()
  answer
}
