// Splits a rules file into tokens, and hands them to the parser one at a time.
import scan
import unicode

pub type Category = name | keyword | number | symbol | end
pub data Token { category: Category, text: Str, offset: Size }

pub type Tokens { source: Str, all: List<Token>, pub readonly position: Size = 0 }

const keywords: List<Text> = [
  "kind", "relation", "condition", "operation", "require", "add", "remove", "for", "where",
  "all", "some", "no", "at", "exactly", "not", "and", "or", "implies", "iff", "_",
]

const symbols: List<Text> = ["(", ")", "\{", "}", ",", ":", "|", "+", "=", "!="]
const digits = ascii_set("0123456789")

fn is_name_char(c: Char) -> Bool { unicode.is_letter(c) or c.is_digit() or c == '_' }

fn scan_category(edit scanner: scan.Scanner) -> Category {
  if not scanner.eat_while(digits).is_empty() { return :number }

  word = scanner.eat_chars_while(is_name_char)
  if not word.is_empty() {
    return if keywords.has(word) { :keyword } else { :name }
  }

  for symbol in symbols {
    if scanner.eat(symbol) { return :symbol }
  }

  fail scanner.error("this character has no meaning here")
}

pub fn Tokens.new(file_text: Str) -> Tokens {
  source = file_text.trim_prefix("\u{feff}")
  var scanner = scan.new(source, scan.Comments { line: "#" }), all = List<Token>()
  while scanner.skip_to_token() is not none {
    offset = scanner.offset()
    category = scan_category(edit scanner)
    all.push(Token { category, text: source[offset..scanner.offset()], offset })
  }

  all.push(Token { category: :end, text: "", offset: source.size })
  Tokens { source, all }
}

pub fn Tokens.peek(self) -> Token { @all[@position] }

// Consumes the next token if it has this text.
pub fn Tokens.eat(edit self, text: Str) -> Bool {
  if @peek().text != text { return false }
  @position += 1
  true
}

pub fn Tokens.skip(edit self, text: Str) {
  if not @eat(text) { fail @expected("`{text}`") }
}

// Consumes a name. `what` says what it would have named, in case there's none.
pub fn Tokens.name(edit self, what: Str) -> Token {
  token = @peek()
  if token.category != :name { fail @expected(what) }
  @position += 1
  token
}

pub fn Tokens.number(edit self) -> Size {
  token = @peek()
  if token.category != :number { fail @expected("a number") }
  number = token.text.to_int() else fail @error(token, "this number is too large")
  size = Size.of(number) else fail @error(token, "this number is too large")
  @position += 1
  size
}

// Returns what has been consumed since `start`, on one line and without its comments.
pub fn Tokens.text_since(self, start: Size) -> Text {
  var text = "", previous_end = @all[start].offset
  for token in @all[start..@position] {
    if token.offset > previous_end { text.add(" ") }
    text.add(token.text)
    previous_end = token.offset + token.text.size
  }

  text
}

pub fn Tokens.error(self, token: Token, message: Str) -> scan.ParseError {
  scan.new(@source).error_at(token.offset, message)
}

pub fn Tokens.expected(self, what: Str) -> scan.ParseError {
  token = @peek()
  found = match token.category {
    :end => "the end of the file"
    :keyword => "the reserved word `{token.text}`"
    :name | :number | :symbol => "`{token.text}`"
  }

  @error(token, "expected {what}, but found {found}")
}
