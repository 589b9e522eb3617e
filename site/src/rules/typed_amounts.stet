// Amounts as the officer types them. The browser's language has no say in what they mean.
import ./filter { Bound }
import ./order { Euros }

// Cents have one or two digits and thousands have three, so the two forms never disagree.
pub fn read_amount(typed: Str) -> Bound? {
  read_form(typed.trim(), '.', ',') else read_form(typed.trim(), ',', '.')
}

fn read_form(text: Str, thousands_mark: u8, cents_mark: u8) -> Bound? {
  (euros, cents) = text.cut(cents_mark)
  if cents is some(digits) and not (is_digits(digits) and digits.size <= 2) { return none }

  groups = euros.split(thousands_mark).list()
  is_only_cents = euros.is_empty() and cents is not none
  if not is_only_cents and not groups.all(is_digits) { return none }
  if groups[1..].any(group => group.size != 3) { return none }

  Bound.of(try Euros.read("{groups.join("")}.{cents else "0"}"))
}

fn is_digits(text: Str) -> Bool {
  not text.is_empty() and text.bytes.all(byte => byte.is_digit())
}
