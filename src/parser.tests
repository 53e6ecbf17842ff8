import random
import scan
import unicode
import ./rules { Formula, Quantifier, Variable }

const declarations = """
  kind Address
  relation alive(person: Person)
  relation lives_at(person: Person, address: Address)
  relation parent(parent, child: Person)

  """

fn formula(text: Str) -> Formula {
  parse("{declarations}condition c: all a, b: Person | {text}").conditions[0].formula
}

// Returns the column and the message of the mistake in one more line.
fn mistake(line: Str) -> Text {
  _ = parse(declarations + line) catch scan.ParseError(e) { return "{e.column}: {e.message}" }
  "accepted"
}

test "declarations are kept in order, and Person is built in" {
  rules = parse(declarations + "condition  lively:  some p: Person # comment\n | alive(p)")
  expect rules.kinds == ["Person", "Address"]
  expect rules.relations[1].columns
    == [Variable { name: "person", kind: 0 }, Variable { name: "address", kind: 1 }]
  expect rules.conditions[0].text == "some p: Person | alive(p)"
}

test "operators bind in the documented order" {
  expect formula("not alive(a) and alive(b) or a = b implies a != b iff alive(a)")
    == formula("((((not alive(a)) and alive(b)) or a = b) implies a != b) iff alive(a)")
  expect formula("alive(a) iff a = b implies alive(b) or a != b and alive(a)")
    == formula("alive(a) iff (a = b implies (alive(b) or (a != b and alive(a))))")
  expect formula("alive(a) and some c: Person | a = c or b = c")
    == formula("alive(a) and (some c: Person | (a = c or b = c))")
}

test "a blank is a variable that the atom alone quantifies" {
  blank = Quantifier { variables: [Variable { name: "_", kind: 0 }], at_least: 1 }
  expect formula("not parent(_, b)") is :quantified(_, :negation(inner))
    and inner == :negation(:quantified(blank, :fact(2, [2, 1])))
}

test mistake {
  "kind Person"                                       => "6: the kind `Person` already exists"
  "relation alive(p: Person)"                         => "10: the relation `alive` already exists"
  "relation r(p: Town)"                               => "15: no kind `Town` is declared above"
  "relation r(p, p: Person)"                          => "15: the name `p` is already in use here"
  "relation r()"                                      => "12: expected a name, but found `)`"
  "relation r(p Person)"                              => "14: expected `:`, but found `Person`"
  "rule c: alive(_)"                                  => "1: expected `kind`, `relation`, `condition`, `promise` or `operation`, but found `rule`"
  "condition c: at most p: Person | p = p"            => "22: expected a number, but found `p`"
  "condition c: dead(_)"                              => "14: no relation `dead` is declared above"
  "condition c: alive(p)"                             => "20: there is no variable `p` here"
  "condition c: alive(_, _)"                          => "14: `alive` has 1 column, not 2"
  "condition c: lives_at+(_, _)"                      => "14: `+` needs a relation with two columns of the same kind"
  "condition c: all p: Person | no p: Person | p = p" => "33: the name `p` is already in use here"
  "condition c: (all p: Person | p = p) and alive(p)" => "48: there is no variable `p` here"
  "condition c: all p: Person, h: Address | p = h"    => "46: can't compare Person with Address"
  "condition c: at 2 p: Person | p = p"               => "17: expected `least` or `most`, but found `2`"
  "condition c: alive(_) iff alive(_) iff alive(_)"   => "36: a second `iff` needs parentheses"
  "condition c: alive(_) and"                         => "26: expected a formula, but found the end of the file"
  "condition c: alive(_) condition c: alive(_)"       => "33: the condition `c` already exists"
}

expect mistake("condition c: all h: Address | alive(h)")
  == "37: `h` is of kind Address, but the column `person` holds Person"

expect mistake("condition c: " + "(".repeat(100_000)).ends_with("nested too deeply")

test "a change's slots are the parameters, then its own variables, then its blanks" {
  rules = parse(
    declarations + """
      operation evict(p: Person) \{
        require alive(p)
        remove lives_at(c, _) for c: Person where some address: Person | parent(address, c)
        add alive(p)
      }
      """
  )
  operation = rules.operations[0]
  expect operation.prerequisites == [:fact(0, [0])]
  expect operation.changes.map(change => change.effect) == [:remove, :add]
  expect operation.changes[0].arguments == [1, 2]
  expect operation.changes[0].filter is :quantified(_, body) and body == :fact(2, [3, 1])
}

test mistake {
  "operation o() \{}"                                   => "accepted"
  "operation o() \{} operation o() \{}"                 => "28: the operation `o` already exists"
  "operation o() \{ add alive(_) }"                     => "27: `add` needs a variable here. To add many rows, use `for`"
  "operation o() \{ add alive(p) }"                     => "27: there is no variable `p` here"
  "operation o() \{ remove alive(_) require alive(_) }" => "33: `require` goes above the changes"
  "operation o() \{ alive(_) }"                         => "17: expected `require`, `add`, `remove`, `promise` or `}`, but found `alive`"
}

test "an operation's own promise sees its parameters, and a top-level one doesn't" {
  rules = parse(
    declarations + """
      operation o(p: Person) \{ promise own: some c: Person | before parent+(p, c) }
      promise shared: some p: Person | before  alive(p) and not alive(p)
      """
  )
  expect rules.operations[0].promises is [own]
    and own.formula is :quantified(_, body)
    and body == :before(:chain(2, 0, 1))
  expect rules.promises is [shared]
    and shared.text == "some p: Person | before alive(p) and not alive(p)"
    and shared.formula is :quantified(_, both)
    and both == :all_of([:before(:fact(0, [0])), :negation(:fact(0, [0]))])
}

// Where `before` may go.
test mistake {
  "promise x: not before parent(_, _)"                       => "accepted"
  "condition c: before alive(_)"                             => "14: only a promise can use `before`"
  "condition c: not (no p: Person | before alive(p))"        => "34: only a promise can use `before`"
  "operation o() \{ require before alive(_) }"               => "25: only a promise can use `before`"
  "operation o() \{ remove alive(_) where before alive(_) }" => "39: only a promise can use `before`"
  "operation o() \{ remove before alive(_) }"                => "24: no relation `before` is declared above"
  "promise x: before not alive(_)"                           => "12: `before` goes directly in front of a row or a chain"
  "promise x: before (alive(_))"                             => "12: `before` goes directly in front of a row or a chain"
  "promise x: all p: Person | before p = p"                  => "28: `before` goes directly in front of a row or a chain"
  "promise x: before before alive(_)"                        => "19: no relation `before` is declared above"
}

// Where a promise may go.
test mistake {
  "operation o() \{ promise x: alive(_) require alive(_) }" => "37: `require` goes above the promises"
  "operation o() \{ promise x: alive(_) add alive(_) }"     => "37: `add` goes above the promises"
  "operation o() \{ promise x: alive(_) remove alive(_) }"  => "37: `remove` goes above the promises"
  "operation o() \{ promise x: alive(_) alive(_) }"         => "37: expected `promise` or `}`, but found `alive`"
  "operation o(p: Person) \{} promise x: alive(p)"          => "44: there is no variable `p` here"
}

test "a name can't bind an operation twice, and the lower one is the mistake" {
  own = "operation o() \{ promise x: alive(_) }"
  (first, noun) = each(
    ("condition x: alive(_)", "condition"),
    ("promise x: alive(_)", "promise"),
    ("operation other() \{ promise x: alive(_) }", "promise"),
  )
  second = each("condition x: alive(_)", "promise x: alive(_)", own)
  column = 1 + (second.find('x') else panic("each has the name"))
  are_apart = first.starts_with("operation") and second == own
  expect mistake("{first}\n{second}")
    == if are_apart { "accepted" } else { "{column}: the {noun} `x` already exists" }
}

expect mistake("operation o() \{ promise x: alive(_) promise x: alive(_) }")
  == "45: the promise `x` already exists"

test "`promise` and `before` can name anything" {
  word = each("promise", "before")
  source = """
    kind X
    relation X(X, b: X)
    condition X: all X, b: X | X = b or X != b or X(X, b) or X+(b, X)
    operation X(X: X) \{
      require X(X, X) and X = X
      add X(X, b) for b: X where b = X
      remove X(X, b) for b: X
      promise p: before X(X, _) or before X+(X, X) or X(X, X) or X+(X, X) or X = X
      promise q: X != X
    }
    """
  (plain, named) = (parse(source), parse(source.replace("X", word)))
  expect "{named}" == "{plain}".replace("X", word)
}

// Unicode's white space is the tab, the spaces, and whatever can end a line.
fn can_end_a_line(c: Char) -> Bool {
  c.is_space() and c != '\t' and unicode.category(c) != :space_separator
}

test "no character leaves a new line inside a comment, and no other ends one" {
  set_time_limit(120s)
  for code in 0..0x10000 {
    c = Char.of(code) else continue
    kinds = parse("# note{c}kind Address").kinds.size catch scan.ParseError(_) { 0 }
    expected = if c is '\n' | '\r' { 2 } else if can_end_a_line(c) { 0 } else { 1 }
    expect (code, kinds) == (code, expected)
  }
}

const registry: [u8] = embed "../examples/registry.rules"

test "comments and line endings change neither the rules nor a mistake's line" (seed: u32) {
  var rng = random.new(seed), text = ""
  plain = registry.utf8_lossy()
  for line in plain.lines() {
    comment = ["", " #", "# kind Town", "\t# õ } #"][rng.below(4)]
    text.add("{line}{comment} {["\n", "\r\n", "\r"][rng.below(3)]}")
  }

  expect parse(text) == parse(plain)
  last_line = plain.lines().size + 1
  expect parse(text + "&") fails scan.ParseError { line, column: 1, .. } and line == last_line
}
