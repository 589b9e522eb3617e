// A saved text that can't be read in full is damaged. Whatever is saved has a list of such texts in
// its member "damaged", so no save can replace one without also keeping it.
import json { Json, RawJson }

// `text` is all that was saved. `towns` is empty if the damage can't be put down to any.
pub data Damage { text: Text, towns: List<Text> }

pub Damage is Json

// Unlike `try_decode`, this refuses a name that it doesn't know, which may be a garbled "note".
pub fn read_fully<T: Json + Owned>(text: Str) -> T? {
  json.decode_saved<T>(text) catch json.Error(_) { return none }
}

// What a damaged text still gives: the JSON of its contents, and the damaged texts that it was
// keeping itself. Either is empty if it can't be found.
pub data Remains { contents: Text, older_damage: List<Damage> }

pub fn remains_of(text: Str, contents_member: Str) -> Remains {
  members = members_of(text)
  Remains {
    contents: members.get(contents_member)?.text() else "",
    older_damage: json.try_decode<List<Damage>>(members.get("damaged")?.text() else "") else [],
  }
}

// There are none if the text isn't a JSON object.
pub fn members_of(text: Str) -> Map<Text, RawJson> {
  json.try_decode<Map<Text, RawJson>>(text) else Map()
}
