// The capital of ß is SS, which README.md keeps apart from it.
test "every letter is the same name as its capital and its small form" {
  for code in 0..0x20000 {
    letter = Char.of(code) else continue
    for other in [unicode.upper_char(letter), unicode.lower_char(letter)] {
      if other != letter { expect key_of("a{letter}a") == key_of("a{other}a") }
    }
  }
}

// The last two are İ as two characters, and as Unicode writes it in lower case.
test "i, ı, I and İ are one letter, however they're stored, and no other letter is" {
  letter = each("i", "ı", "I", "İ", "I\u{307}", "i\u{307}")
  expect key_of("{letter}z{letter}\u{302}k") == key_of("izîk")
  expect ["l", "1", "í", "î", "ï", "j"].all(other => key_of(other) != key_of(letter))
}
