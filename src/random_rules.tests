// Makes random rules, which use every part of the language.
import random { Rng }
import ./formula_parser { View }
import ./parser
import ./rules { Rules }

// A variable's name starts with p for a Person, and with a for an Address.
type Scope = List<Text>

const relations: List<(Text, Text)> = [("alive", "p"), ("knows", "pp"), ("lives_at", "pa")]

const declarations = """
  kind Address
  relation alive(who: Person)
  relation knows(who, whom: Person)
  relation lives_at(who: Person, home: Address)

  """

fn pick(edit rng: Rng, options: [Text]) -> Text { options[rng.below(options.size)] }

// Adds a variable to the scope, and returns its declaration.
fn declare(edit rng: Rng, edit scope: Scope) -> Text {
  (letter, kind) = if rng.below(4) == 0 { ("a", "Address") } else { ("p", "Person") }
  name = "{letter}{scope.size}"
  scope.push(name)
  "{name}: {kind}"
}

fn row(edit rng: Rng, scope: Scope) -> Text {
  (name, kinds) = relations[rng.below(relations.size)]
  arguments = kinds.bytes.map(kind => {
    candidates = scope.filter(variable => variable[0] == kind)
    if candidates.is_empty() or rng.below(8) == 0 { "_" } else { pick(edit rng, candidates) }
  })

  "{name}({arguments.join(", ")})"
}

fn formula(edit rng: Rng, scope: Scope, depth: Int, view: View = :one_state) -> Text {
  when = if view == :before_and_after and rng.below(2) == 0 { "before " } else { "" }
  match if depth == 0 { rng.below(3) } else { rng.below(10) } {
    0 | 1 => when + row(edit rng, scope)
    2 => {
      people = scope.filter(variable => variable[0] == 'p')
      if people.is_empty() { return "{when}knows+(_, _)" }
      (a, b) = (pick(edit rng, people), pick(edit rng, people))
      pick(edit rng, ["{a} = {b}", "{a} != {b}", "{when}knows+({a}, {b})"])
    }
    3 => "not {formula(edit rng, scope, depth - 1, view)}"
    4..=6 => {
      left = formula(edit rng, scope, depth - 1, view)
      operator = pick(edit rng, ["and", "or", "implies", "iff"])
      "({left} {operator} {formula(edit rng, scope, depth - 1, view)})"
    }
    else => quantified(edit rng, scope, depth, view)
  }
}

fn quantified(edit rng: Rng, take scope: Scope, depth: Int, view: View = :one_state) -> Text {
  word = pick(edit rng, ["all", "all", "no", "some", "at most 1", "at least 2", "exactly 1"])
  variables = List.filled_by(1 + rng.below(2), _ => declare(edit rng, edit scope))
  "({word} {variables.join(", ")} | {formula(edit rng, scope, depth - 1, view)})"
}

fn change(edit rng: Rng, take scope: Scope) -> Text {
  var suffix = ""
  if rng.below(3) == 0 { suffix.add(" for {declare(edit rng, edit scope)}") }
  if rng.below(3) == 0 { suffix.add(" where {formula(edit rng, scope, 1)}") }
  target = row(edit rng, scope)
  effect = if target.contains("_)") or target.contains("(_") or rng.below(3) == 0 {
    "remove"
  } else {
    "add"
  }

  "{effect} {target}{suffix}"
}

// Returns rules with two conditions, a promise, and one operation with a promise of its own.
pub fn random_rules(edit rng: Rng) -> Rules {
  var source = copy declarations, scope = Scope()
  for number in 0..2 {
    source.add("condition c{number}: {quantified(edit rng, [], 2)}\n")
  }

  parameters = List.filled_by(rng.below(3), _ => declare(edit rng, edit scope))
  source.add("operation o({parameters.join(", ")}) \{\n")
  for _ in 0..rng.below(2) { source.add("require {formula(edit rng, scope, 1)}\n") }
  for _ in 0..1 + rng.below(3) { source.add("{change(edit rng, scope)}\n") }
  source.add("promise own: {formula(edit rng, scope, 2, :before_and_after)}\n}\n")
  source.add("promise shared: {quantified(edit rng, [], 2, :before_and_after)}\n")
  parser.parse(source) catch e { panic("{e} in {source}") }
}
