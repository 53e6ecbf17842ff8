// Reads formulas. From loosest to tightest, the operators are iff, implies, or, and, not.
// A quantifier's formula reaches as far to the right as it can.
import ./kinds { formula_fits, row_fits, slots_fit }
import ./rules { Formula, Quantifier, RelationId, Rules, Slot, Variable }
import ./tokens { Token, Tokens }

// Far more than anyone writes by hand, and far less than would overflow the stack.
const max_nesting = 500

// Which states a formula may read. Only a promise has both.
pub type View = one_state | before_and_after

// A row as it's written. Each `_` in it is a new variable, whose slot follows those in scope.
pub data RowPattern { arguments: List<Slot>, blanks: List<Variable> }

// Reads `a, b: Person, home: Address`.
pub fn parse_variables(edit input: Tokens, rules: Rules, scope: [Variable]) -> List<Variable> {
  var variables = List<Variable>()
  loop {
    var names = [input.name("a name")] + List<Token>()
    while input.eat(",") { names.push(input.name("a name")) }
    input.skip(":")
    kind_name = input.name("a kind")
    kind = rules.kinds.find_where(known => known == kind_name.text)
      else fail input.error(kind_name, "no kind `{kind_name.text}` is declared above")

    for name in names {
      if scope.any(v => v.name == name.text) or variables.any(v => v.name == name.text) {
        fail input.error(name, "the name `{name.text}` is already in use here")
      }

      variables.push(Variable { name: name.text, kind })
    }

    if not input.eat(",") { return variables }
  }
}

pub fn find_relation(input: Tokens, rules: Rules, name: Token) -> RelationId {
  rules.relations.find_where(relation => relation.name == name.text)
    else fail input.error(name, "no relation `{name.text}` is declared above")
}

fn find_variable(input: Tokens, scope: [Variable], name: Token) -> Slot {
  scope.find_where(variable => variable.name == name.text)
    else fail input.error(name, "there is no variable `{name.text}` here")
}

// Reads `(a, _)`.
pub fn parse_arguments(edit input: Tokens) -> List<Token> {
  input.skip("(")
  var arguments = List<Token>()
  loop {
    token = input.peek()
    arguments.push(if input.eat("_") { token } else { input.name("a variable") })
    if not input.eat(",") { break }
  }

  input.skip(")")
  arguments
}

// Matches the arguments with the columns of the relation that `name` names.
pub fn resolve_row(
  input: Tokens,
  rules: Rules,
  scope: [Variable],
  name: Token,
  arguments: [Token],
) -> RowPattern {
  claim if succeeds {
    find_relation(input, rules, name) returns relation
      and row_fits(relation, result.arguments, rules.relations, scope + result.blanks)
  }

  columns = rules.relations[find_relation(input, rules, name)].columns
  if arguments.size != columns.size {
    count = columns.size.with_noun("column", "columns")
    fail input.error(name, "`{name.text}` has {count}, not {arguments.size}")
  }

  var row = RowPattern { arguments: [], blanks: [] }
  for at, argument in arguments {
    invariant slots_fit(row.arguments, columns[..at], scope + row.blanks)

    column = columns[at]
    if argument.text == "_" {
      row.arguments.push(scope.size + row.blanks.size)
      row.blanks.push(Variable { name: "_", kind: column.kind })
      continue
    }

    slot = find_variable(input, scope, argument)
    if scope[slot].kind != column.kind {
      fail input.error(
        argument,
        "`{argument.text}` is of kind {rules.kinds[scope[slot].kind]}, "
          + "but the column `{column.name}` holds {rules.kinds[column.kind]}",
      )
    }

    row.arguments.push(slot)
  }

  row
}

pub fn parse_formula(edit input: Tokens, rules: Rules, scope: [Variable], view: View) -> Formula {
  claim if succeeds { formula_fits(result, rules.relations, scope) }

  left = parse_implication(edit input, rules, scope, view)
  if not input.eat("iff") { return left }

  right = parse_implication(edit input, rules, scope, view)
  if input.peek().text == "iff" {
    fail input.error(input.peek(), "a second `iff` needs parentheses")
  }

  :equivalent(left, right)
}

// `a implies b implies c` means `a implies (b implies c)`, which is `not a or not b or c`.
fn parse_implication(edit input: Tokens, rules: Rules, scope: [Variable], view: View) -> Formula {
  claim if succeeds { formula_fits(result, rules.relations, scope) }

  var options = List<Formula>()
  loop {
    side = parse_disjunction(edit input, rules, scope, view)
    if not input.eat("implies") {
      return if options.is_empty() { side } else { :any_of(options + [side]) }
    }

    options.push(:negation(side))
  }
}

fn parse_disjunction(edit input: Tokens, rules: Rules, scope: [Variable], view: View) -> Formula {
  claim if succeeds { formula_fits(result, rules.relations, scope) }

  var options: List<Formula> = [parse_conjunction(edit input, rules, scope, view)]
  while input.eat("or") {
    options.push(parse_conjunction(edit input, rules, scope, view))
  }

  if options.size == 1 { options.remove(0) } else { :any_of(options) }
}

fn parse_conjunction(edit input: Tokens, rules: Rules, scope: [Variable], view: View) -> Formula {
  claim if succeeds { formula_fits(result, rules.relations, scope) }

  var parts: List<Formula> = [parse_term(edit input, rules, scope, view)]
  while input.eat("and") { parts.push(parse_term(edit input, rules, scope, view)) }

  if parts.size == 1 { parts.remove(0) } else { :all_of(parts) }
}

fn parse_term(edit input: Tokens, rules: Rules, scope: [Variable], view: View) -> Formula {
  max_depth max_nesting
  claim if succeeds { formula_fits(result, rules.relations, scope) }

  if input.eat("not") { return :negation(parse_term(edit input, rules, scope, view)) }
  if input.eat("(") {
    inner = parse_formula(edit input, rules, scope, view)
    input.skip(")")
    return inner
  }

  is_universal = input.eat("all")
  counts = if is_universal { (0, some(0)) } else { parse_counts(edit input) }
  (at_least, at_most) = counts else return parse_atom(edit input, rules, scope, view)
  variables = parse_variables(edit input, rules, scope)
  input.skip("|")
  body = parse_formula(edit input, rules, scope + variables, view)
  quantifier = Quantifier { variables, at_least, at_most }
  :quantified(quantifier, if is_universal { :negation(body) } else { body })
}

// Reads a quantifier other than `all`, if one is next, as the fewest and the most that it allows.
fn parse_counts(edit input: Tokens) -> (Size, Size?)? {
  if input.eat("some") { return (1, none) }
  if input.eat("no") { return (0, 0) }
  if input.eat("exactly") {
    count = input.number()
    return (count, count)
  }

  if not input.eat("at") { return none }
  if input.eat("least") { return (input.number(), none) }
  if input.eat("most") { return (0, input.number()) }
  fail input.expected("`least` or `most`")
}

fn parse_atom(edit input: Tokens, rules: Rules, scope: [Variable], view: View) -> Formula {
  claim if succeeds { formula_fits(result, rules.relations, scope) }

  name = input.name("a formula")
  if input.eat("=") { return parse_comparison(edit input, rules, scope, name) }
  if input.eat("!=") {
    return :negation(parse_comparison(edit input, rules, scope, name))
  }

  if name.text == "before" { return parse_before(edit input, rules, scope, view, name) }
  parse_row_or_chain(edit input, rules, scope, name)
}

// Reads what follows the word `before`. That isn't reserved, so it could be a relation's name too,
// but a relation's name is never followed by another name.
fn parse_before(
  edit input: Tokens,
  rules: Rules,
  scope: [Variable],
  view: View,
  word: Token,
) -> Formula {
  claim if succeeds { formula_fits(result, rules.relations, scope) }

  misplaced = "`before` goes directly in front of a row or a chain"
  if input.peek().category != :name {
    is_relation = rules.relations.any(relation => relation.name == word.text)
    if view == :before_and_after and not is_relation { fail input.error(word, misplaced) }
    return parse_row_or_chain(edit input, rules, scope, word)
  }

  if view == :one_state { fail input.error(word, "only a promise can use `before`") }

  name = input.name("a relation")
  if input.peek().text is "=" | "!=" { fail input.error(word, misplaced) }
  :before(parse_row_or_chain(edit input, rules, scope, name))
}

// Reads `(a, _)` or `+(a, b)`, after a relation's name.
fn parse_row_or_chain(edit input: Tokens, rules: Rules, scope: [Variable], name: Token) -> Formula {
  claim if succeeds { formula_fits(result, rules.relations, scope) }

  relation = find_relation(input, rules, name)
  is_chain = input.eat("+")
  if is_chain and not (rules.relations[relation].columns is [a, b] and a.kind == b.kind) {
    fail input.error(name, "`+` needs a relation with two columns of the same kind")
  }

  arguments = parse_arguments(edit input)
  row = resolve_row(input, rules, scope, name, arguments)
  atom: Formula = if is_chain {
    :chain(relation, row.arguments[0], row.arguments[1])
  } else {
    :fact(relation, row.arguments)
  }

  if row.blanks.is_empty() { return atom }
  :quantified(Quantifier { variables: row.blanks, at_least: 1 }, atom)
}

fn parse_comparison(edit input: Tokens, rules: Rules, scope: [Variable], first: Token) -> Formula {
  claim if succeeds { formula_fits(result, rules.relations, scope) }

  left = find_variable(input, scope, first)
  second = input.name("a variable")
  right = find_variable(input, scope, second)
  if scope[left].kind != scope[right].kind {
    kinds = "{rules.kinds[scope[left].kind]} with {rules.kinds[scope[right].kind]}"
    fail input.error(second, "can't compare {kinds}")
  }

  :same(left, right)
}
