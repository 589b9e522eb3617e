// Every German and English way to write this many cents.
pub fn ways_to_write(cents: Int) -> List<Text> {
  var written = List<Text>()
  for (thousands, point) in [(".", ","), (",", "."), ("", ","), ("", ".")] {
    euros = (cents / 100).with_commas().replace(",", thousands)
    written.push("{euros}{point}{(cents % 100).zero_pad(2)}")
    if cents % 10 == 0 { written.push("{euros}{point}{cents % 100 / 10}") }
    if cents % 100 == 0 { written.push(euros) }
  }

  written
}

test "every German and English way to write an amount reads as that amount" (cents: Size) {
  rounded = cents - cents % each(1, 10, 100)
  for text in ways_to_write(rounded) { expect read_amount(text)?.units == rounded }
}

// A brush fills the fields in this way.
test "an amount reads back as it's printed" (amount: Bound) {
  expect read_amount("{amount}") == amount
}

test "a mark's meaning comes from the digits after it" {
  expect read_amount("1.500") == 1500 and read_amount("1,500") == 1500
  expect read_amount("1.50") == 1.50 and read_amount("1,5") == 1.50
  expect read_amount(",50") == 0.50 and read_amount(" 0 ") == 0
  expect read_amount("1234.567") == 1_234_567
}

test "nothing else is an amount" {
  for text in [
    "", " ", ".", "20.", ".500", "20.00.0", "20.0000", "1.23.456", "20..000", "20.000.00",
    "1.234,567", "1.234,5,6", "20 000", "€20", "-5", "+5", "2e4", "1.e3", "٢٠",
    "99999999999999999999",
  ] {
    expect read_amount(text) is none
  }
}
