// Reads a rules file. A name has to be declared above its first use.
import ./formula_parser { parse_formula, parse_variables }
import ./rules { Condition, Relation, Rules }
import ./tokens { Tokens }

pub fn parse(source: Str) -> Rules {
  var input = Tokens(source), rules = Rules {}
  while input.peek().category != :end {
    parse_declaration(edit input, edit rules) catch TooDeep(_) {
      fail input.error(input.peek(), "this formula is nested too deeply")
    }
  }

  rules
}

fn parse_declaration(edit input: Tokens, edit rules: Rules) {
  if input.eat("kind") {
    rules.kinds.push(parse_new_name(edit input, "kind", rules.kinds))
  } else if input.eat("relation") {
    rules.relations.push(parse_relation(edit input, rules))
  } else if input.eat("condition") {
    rules.conditions.push(parse_condition(edit input, rules))
  } else {
    fail input.expected("`kind`, `relation` or `condition`")
  }
}

fn parse_new_name(edit input: Tokens, noun: Str, taken: [Text]) -> Text {
  name = input.name("the {noun}'s name")
  if taken.has(name.text) {
    fail input.error(name, "the {noun} `{name.text}` already exists")
  }

  name.text
}

fn parse_relation(edit input: Tokens, rules: Rules) -> Relation {
  name = parse_new_name(edit input, "relation", rules.relations.map(known => known.name))
  input.skip("(")
  columns = parse_variables(edit input, rules, [])
  input.skip(")")
  Relation { name, columns }
}

fn parse_condition(edit input: Tokens, rules: Rules) -> Condition {
  name = parse_new_name(edit input, "condition", rules.conditions.map(known => known.name))
  input.skip(":")
  start = input.position
  formula = parse_formula(edit input, rules, [])
  Condition { name, text: input.text_since(start), formula }
}
