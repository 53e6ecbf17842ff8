fn texts(file_text: Str) -> List<Text> {
  source = normalized(file_text)
  Tokens(source).all.map(token => "{token.text}")
}

expect texts("a!=b # why\n parent+(_, 12)")
  == ["a", "!=", "b", "parent", "+", "(", "_", ",", "12", ")", ""]

test "names may have Estonian letters, and a byte-order mark is skipped" {
  expect texts("\u{feff}täisealine(Õie_2)") == ["täisealine", "(", "Õie_2", ")", ""]
}

fn characters_of(category: Str) -> List<Char> {
  var found = List<Char>()
  for code in 0..0x110000 {
    c = Char.of(u32(code)) else continue
    if unicode.category(c).label.starts_with(category) { found.push(c) }
  }

  found
}

// Normalizing splits some letters into a letter and a mark.
test "every letter is a name" {
  for letter in characters_of("L") { expect texts("{letter}") == [unicode.nfc("{letter}"), ""] }
}

test "a letter may have any mark, or several, anywhere in a name" {
  letter = each("t", "न")
  for mark in characters_of("M") {
    name = "{letter}{mark}_1{letter}{mark}\u{301}"
    expect texts("{name}(") == [unicode.nfc(name), "(", ""]
  }
}

test "a mark that isn't on a letter is refused" {
  start = each("", "a ", "a(", "1", "a1", "a_")
  expect texts("{start}\u{301}b") fails scan.ParseError {
    message: "this character has no meaning here",
    ..,
  }
}

test "a stray character is reported with its place" {
  expect texts("a\n  b & c") fails scan.ParseError { line: 2, column: 5, .. }
}

test "a reserved word isn't a name, but a word that starts with one is" {
  var input = Tokens("address add")
  expect input.name("a name").text == "address"
  expect input.name("a name") fails scan.ParseError {
    message: "expected a name, but found the reserved word `add`",
    ..,
  }
}

test "a number that doesn't fit is refused" {
  var input = Tokens(each("99999999999999999999", "9000000000000000000"))
  expect input.number() fails scan.ParseError { message: "this number is too large", .. }
}

test "consumed text comes back on one line" {
  var input = Tokens("f(a,  # first\n  b) rest")
  for text in ["f", "(", "a", ",", "b", ")"] { input.skip(text) }
  expect input.text_since(0) == "f(a, b)"
}
