// Reads a rules file. A name has to be declared above its first use.
import ./formula_parser {
  find_relation, parse_arguments, parse_formula, parse_variables, resolve_row,
}
import ./kinds { change_fits, formula_fits, is_well_kinded, operation_fits }
import ./rules { Change, Condition, Effect, Formula, Operation, Relation, Rules, Variable }
import ./tokens { Tokens, normalized }

pub fn parse(file_text: Str) -> Rules {
  claim if succeeds { is_well_kinded(result) }

  source = normalized(file_text)
  var input = Tokens(source), rules = Rules {}
  while input.peek().category != :end {
    parse_declaration(edit input, edit rules) catch TooDeep(_) {
      fail input.error(input.peek(), "this formula is nested too deeply")
    }
  }

  rules
}

fn parse_declaration(edit input: Tokens, edit rules: Rules) {
  claim if succeeds and is_well_kinded(old rules) { is_well_kinded(rules) }

  if input.eat("kind") {
    rules.kinds.push(parse_new_name(edit input, "kind", rules.kinds))
  } else if input.eat("relation") {
    rules.relations.push(parse_relation(edit input, rules))
  } else if input.eat("condition") {
    rules.conditions.push(parse_condition(edit input, rules))
  } else if input.eat("operation") {
    rules.operations.push(parse_operation(edit input, rules))
  } else {
    fail input.expected("`kind`, `relation`, `condition` or `operation`")
  }
}

fn parse_new_name(edit input: Tokens, noun: Str, taken: [Text]) -> Text {
  name = input.name("the {noun}'s name")
  if taken.has(name.text) {
    fail input.error(name, "the {noun} `{name.text}` already exists")
  }

  name.text
}

fn parse_relation(edit input: Tokens, rules: Rules) -> Relation {
  name = parse_new_name(edit input, "relation", rules.relations.map(known => known.name))
  input.skip("(")
  columns = parse_variables(edit input, rules, [])
  input.skip(")")
  Relation { name, columns }
}

fn parse_condition(edit input: Tokens, rules: Rules) -> Condition {
  claim if succeeds { formula_fits(result.formula, rules.relations, []) }

  name = parse_new_name(edit input, "condition", rules.conditions.map(known => known.name))
  input.skip(":")
  start = input.position
  formula = parse_formula(edit input, rules, [])
  Condition { name, text: input.text_since(start), formula }
}

fn parse_operation(edit input: Tokens, rules: Rules) -> Operation {
  claim if succeeds { operation_fits(result, rules.relations) }

  name = parse_new_name(edit input, "operation", rules.operations.map(known => known.name))
  input.skip("(")
  var parameters = List<Variable>()
  if input.peek().text != ")" { parameters = parse_variables(edit input, rules, []) }
  input.skip(")")
  input.skip("\{")

  var prerequisites = List<Formula>(), changes = List<Change>()
  while not input.eat("}") {
    keyword = input.peek()
    if input.eat("require") {
      // Below a change, a reader could take it for a test of the changed state.
      if not changes.is_empty() {
        fail input.error(keyword, "`require` goes above the changes")
      }

      prerequisites.push(parse_formula(edit input, rules, parameters))
    } else if input.eat("add") {
      changes.push(parse_change(edit input, rules, parameters, :add))
    } else if input.eat("remove") {
      changes.push(parse_change(edit input, rules, parameters, :remove))
    } else {
      fail input.expected("`require`, `add`, `remove` or `}`")
    }
  }

  Operation { name, parameters, prerequisites, changes }
}

// Reads `relation(a, b) for b: Kind where formula`, in which `for` and `where` are optional.
fn parse_change(
  edit input: Tokens,
  rules: Rules,
  parameters: [Variable],
  effect: Effect,
) -> Change {
  claim if succeeds { change_fits(result, rules.relations, parameters) }

  name = input.name("a relation")
  relation = find_relation(input, rules, name)
  arguments = parse_arguments(edit input)
  if effect == :add and arguments.first_where(argument => argument.text == "_") is some(blank) {
    fail input.error(blank, "`add` needs a variable here. To add many rows, use `for`")
  }

  var variables = List<Variable>()
  if input.eat("for") { variables = parse_variables(edit input, rules, parameters) }
  row = resolve_row(input, rules, parameters + variables, name, arguments)
  variables.extend(row.blanks)

  var filter: Formula = :all_of([])
  if input.eat("where") {
    filter = parse_formula(edit input, rules, parameters + variables)
  }

  Change { effect, relation, arguments: row.arguments, variables, filter }
}
