// Splits a rules file into tokens, and hands them to the parser one at a time.
import scan
import unicode

pub type Category = name | keyword | number | symbol | end
pub data Token { category: Category, text: Str, offset: Size }

pub type Tokens { source: Str, all: List<Token>, pub readonly position: Size = 0 }

const keywords: List<Text> = [
  "kind", "relation", "condition", "operation", "require", "add", "remove", "for", "where",
  "all", "some", "no", "at", "exactly", "not", "and", "or", "implies", "iff", "_",
]

const symbols: List<Text> = ["(", ")", "\{", "}", ",", ":", "|", "+", "=", "!="]
const digits = ascii_set("0123456789")

fn is_mark(c: Char) -> Bool {
  unicode.category(c) is :nonspacing_mark | :spacing_mark | :enclosing_mark
}

// Consumes any digits, underscores, and letters with their marks.
fn scan_word(edit scanner: scan.Scanner) -> Str {
  var is_on_letter = false
  scanner.eat_chars_while(c => {
    is_on_letter = unicode.is_letter(c) or (is_on_letter and is_mark(c))
    is_on_letter or c.is_digit() or c == '_'
  })
}

fn scan_category(edit scanner: scan.Scanner) -> Category {
  if not scanner.eat_while(digits).is_empty() { return :number }

  word = scan_word(edit scanner)
  if not word.is_empty() {
    return if keywords.has(word) { :keyword } else { :name }
  }

  for symbol in symbols {
    if scanner.eat(symbol) { return :symbol }
  }

  fail scanner.error("this character has no meaning here")
}

// Whoever reads the file could take what follows one of these for a rule, or for more of a comment.
fn is_unclear_line_break(c: Char) -> Bool {
  c is '\u{b}' | '\u{c}' | '\u{85}' | '\u{2028}' | '\u{2029}'
}

fn skip_comment(edit scanner: scan.Scanner) {
  _ = scanner.eat_chars_while(c => c != '\n' and not is_unclear_line_break(c))
  if scanner.peek() is some(c) and c != '\n' {
    fail scanner.error("only some editors start a new line here. Use a plain line break")
  }
}

// Returns a file's text with no byte-order mark, with each accent joined to its letter where
// Unicode can, and with a line feed at the end of each line.
pub fn normalized(file_text: Str) -> Text {
  unicode.nfc(file_text.trim_prefix("\u{feff}")).replace("\r\n", "\n").replace("\r", "\n")
}

// `source` is text that has been normalized.
pub fn Tokens.new(source: Str) -> Tokens {
  var scanner = scan.new(source), all = List<Token>()
  while scanner.skip_to_token() is some(first) {
    if first == '#' {
      skip_comment(edit scanner)
      continue
    }

    offset = scanner.offset()
    category = scan_category(edit scanner)
    all.push(Token { category, text: source[offset..scanner.offset()], offset })
  }

  all.push(Token { category: :end, text: "", offset: source.size })
  Tokens { source, all }
}

pub fn Tokens.peek(self) -> Token { @all[@position] }

// Consumes the next token if it has this text.
pub fn Tokens.eat(edit self, text: Str) -> Bool {
  if @peek().text != text { return false }
  @position += 1
  true
}

pub fn Tokens.skip(edit self, text: Str) {
  if not @eat(text) { fail @expected("`{text}`") }
}

// Consumes a name. `what` says what it would have named, in case there's none.
pub fn Tokens.name(edit self, what: Str) -> Token {
  token = @peek()
  if token.category != :name { fail @expected(what) }
  @position += 1
  token
}

pub fn Tokens.number(edit self) -> Size {
  token = @peek()
  if token.category != :number { fail @expected("a number") }
  number = token.text.to_int() else fail @error(token, "this number is too large")
  size = Size.of(number) else fail @error(token, "this number is too large")
  @position += 1
  size
}

// Returns what has been consumed since `start`, on one line and without its comments.
pub fn Tokens.text_since(self, start: Size) -> Text {
  var text = "", previous_end = @all[start].offset
  for token in @all[start..@position] {
    if token.offset > previous_end { text.add(" ") }
    text.add(token.text)
    previous_end = token.offset + token.text.size
  }

  text
}

pub fn Tokens.error(self, token: Token, message: Str) -> scan.ParseError {
  scan.new(@source).error_at(token.offset, message)
}

pub fn Tokens.expected(self, what: Str) -> scan.ParseError {
  token = @peek()
  found = match token.category {
    :end => "the end of the file"
    :keyword => "the reserved word `{token.text}`"
    :name | :number | :symbol => "`{token.text}`"
  }

  @error(token, "expected {what}, but found {found}")
}
