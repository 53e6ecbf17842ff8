// Reads a rules file. A name has to be declared above its first use.
import ./formula_parser {
  View, find_relation, parse_arguments, parse_formula, parse_variables, resolve_row,
}
import ./kinds { change_fits, formula_fits, is_well_kinded, operation_fits }
import ./rules { Change, Effect, Formula, Operation, Relation, Rules, Statement, Variable }
import ./tokens { Tokens, normalized }

pub fn parse(file_text: Str) -> Rules {
  claim if succeeds { is_well_kinded(result) }

  source = normalized(file_text)
  var input = Tokens(source), rules = Rules {}
  while input.peek().category != :end {
    parse_declaration(edit input, edit rules) catch TooDeep(_) {
      fail input.error(input.peek(), "this formula is nested too deeply")
    }
  }

  rules
}

fn parse_declaration(edit input: Tokens, edit rules: Rules) {
  claim if succeeds and is_well_kinded(old rules) { is_well_kinded(rules) }

  if input.eat("kind") {
    rules.kinds.push(parse_new_name(edit input, "kind", rules.kinds))
  } else if input.eat("relation") {
    rules.relations.push(parse_relation(edit input, rules))
  } else if input.eat("condition") {
    rules.conditions.push(parse_shared_statement(edit input, rules, "condition", :one_state))
  } else if input.eat("promise") {
    rules.promises.push(parse_shared_statement(edit input, rules, "promise", :before_and_after))
  } else if input.eat("operation") {
    rules.operations.push(parse_operation(edit input, rules))
  } else {
    fail input.expected("`kind`, `relation`, `condition`, `promise` or `operation`")
  }
}

fn parse_new_name(edit input: Tokens, noun: Str, taken: [Text]) -> Text {
  name = input.name("the {noun}'s name")
  if taken.has(name.text) {
    fail input.error(name, "the {noun} `{name.text}` already exists")
  }

  name.text
}

fn parse_relation(edit input: Tokens, rules: Rules) -> Relation {
  name = parse_new_name(edit input, "relation", rules.relations.map(known => known.name))
  input.skip("(")
  columns = parse_variables(edit input, rules, [])
  input.skip(")")
  Relation { name, columns }
}

// Reads a condition or a promise that binds every operation.
fn parse_shared_statement(edit input: Tokens, rules: Rules, noun: Str, view: View) -> Statement {
  claim if succeeds { formula_fits(result.formula, rules.relations, []) }

  for operation in rules.operations { refuse_taken_name(input, "promise", operation.promises) }
  parse_statement(edit input, rules, [], noun, view)
}

// Reads `name: formula`.
fn parse_statement(
  edit input: Tokens,
  rules: Rules,
  scope: [Variable],
  noun: Str,
  view: View,
) -> Statement {
  claim if succeeds { formula_fits(result.formula, rules.relations, scope) }

  refuse_taken_name(input, "condition", rules.conditions)
  refuse_taken_name(input, "promise", rules.promises)
  name = input.name("the {noun}'s name")
  input.skip(":")
  start = input.position
  formula = parse_formula(edit input, rules, scope, view)
  Statement { name: name.text, text: input.text_since(start), formula }
}

// Fails if the next token is the name of one of these.
fn refuse_taken_name(input: Tokens, noun: Str, taken: [Statement]) {
  name = input.peek()
  if taken.any(known => known.name == name.text) {
    fail input.error(name, "the {noun} `{name.text}` already exists")
  }
}

fn parse_operation(edit input: Tokens, rules: Rules) -> Operation {
  claim if succeeds { operation_fits(result, rules.relations) }

  name = parse_new_name(edit input, "operation", rules.operations.map(known => known.name))
  input.skip("(")
  var parameters = List<Variable>()
  if input.peek().text != ")" { parameters = parse_variables(edit input, rules, []) }
  input.skip(")")
  input.skip("\{")

  var prerequisites = List<Formula>(), changes = List<Change>(), promises = List<Statement>()
  while not input.eat("}") {
    keyword = input.peek()
    if not promises.is_empty() and keyword.text is "require" | "add" | "remove" {
      fail input.error(keyword, "`{keyword.text}` goes above the promises")
    }

    if input.eat("require") {
      // Below a change, a reader could take it for a test of the changed state.
      if not changes.is_empty() {
        fail input.error(keyword, "`require` goes above the changes")
      }

      prerequisites.push(parse_formula(edit input, rules, parameters, :one_state))
    } else if input.eat("add") {
      changes.push(parse_change(edit input, rules, parameters, :add))
    } else if input.eat("remove") {
      changes.push(parse_change(edit input, rules, parameters, :remove))
    } else if input.eat("promise") {
      refuse_taken_name(input, "promise", promises)
      promises.push(parse_statement(edit input, rules, parameters, "promise", :before_and_after))
    } else if promises.is_empty() {
      fail input.expected("`require`, `add`, `remove`, `promise` or `}`")
    } else {
      fail input.expected("`promise` or `}`")
    }
  }

  Operation { name, parameters, prerequisites, changes, promises }
}

// Reads `relation(a, b) for b: Kind where formula`, in which `for` and `where` are optional.
fn parse_change(
  edit input: Tokens,
  rules: Rules,
  parameters: [Variable],
  effect: Effect,
) -> Change {
  claim if succeeds { change_fits(result, rules.relations, parameters) }

  name = input.name("a relation")
  relation = find_relation(input, rules, name)
  arguments = parse_arguments(edit input)
  if effect == :add and arguments.first_where(argument => argument.text == "_") is some(blank) {
    fail input.error(blank, "`add` needs a variable here. To add many rows, use `for`")
  }

  var variables = List<Variable>()
  if input.eat("for") { variables = parse_variables(edit input, rules, parameters) }
  row = resolve_row(input, rules, parameters + variables, name, arguments)
  variables.extend(row.blanks)

  var filter: Formula = :all_of([])
  if input.eat("where") {
    filter = parse_formula(edit input, rules, parameters + variables, :one_state)
  }

  Change { effect, relation, arguments: row.arguments, variables, filter }
}
