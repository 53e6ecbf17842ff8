fn texts(file_text: Str) -> List<Text> {
  source = normalized(file_text)
  Tokens(source).all.map(token => "{token.text}")
}

expect texts("a!=b # why\n parent+(_, 12)")
  == ["a", "!=", "b", "parent", "+", "(", "_", ",", "12", ")", ""]

test "names may have Estonian letters, and a byte-order mark is skipped" {
  expect texts("\u{feff}täisealine(Õie_2)") == ["täisealine", "(", "Õie_2", ")", ""]
}

test "a stray character is reported with its place" {
  expect texts("a\n  b & c") fails scan.ParseError { line: 2, column: 5, .. }
}

test "a reserved word isn't a name, but a word that starts with one is" {
  var input = Tokens("address add")
  expect input.name("a name").text == "address"
  expect input.name("a name") fails scan.ParseError {
    message: "expected a name, but found the reserved word `add`",
    ..,
  }
}

test "a number that doesn't fit is refused" {
  var input = Tokens(each("99999999999999999999", "9000000000000000000"))
  expect input.number() fails scan.ParseError { message: "this number is too large", .. }
}

test "consumed text comes back on one line" {
  var input = Tokens("f(a,  # first\n  b) rest")
  for text in ["f", "(", "a", ",", "b", ")"] { input.skip(text) }
  expect input.text_since(0) == "f(a, b)"
}
