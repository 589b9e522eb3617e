// Names that differ only in capitals, or in the spaces around their words, are one name.
import unicode

// A blank text becomes empty.
pub fn tidy(text: Str) -> Text { unicode.words(text).join(" ") }

// Unlike `unicode.name_key`, this keeps Weiß and Weiss apart. An ü is the same letter whether it's
// stored as one character or as two.
pub fn key_of(name: Str) -> Text { unicode.fold_simple(unicode.nfc(with_plain_i(tidy(name)))) }

// I is the capital of i in German and of ı in Turkish, where that of i is İ. So all four are one
// letter. Taken apart, İ is an I and a dot, and that dot stays behind if it's put in lower case.
fn with_plain_i(name: Str) -> Text {
  var plain = unicode.nfd(name)
  for letter in ["ı", "I", "i\u{307}"] { plain = plain.replace(letter, "i") }
  plain
}

expect tidy(" Müller \u{a0}\n Bau ") == "Müller Bau" and tidy(" \t") == ""
expect ["MÜLLER  Bau", " müller bau", "Mu\u{308}ller Bau"].all(it => key_of(it) == "müller bau")

expect ["Mueller Bau", "Muller Bau", "MüllerBau", "Müller-Bau", "Müller Bau GmbH"].all(
  other => key_of(other) != key_of("Müller Bau")
)

expect key_of("Weiß") != key_of("Weiss") and key_of("Weiß") == key_of("WEIẞ")
