import random
import ./circuit { constant }
import ./random_rules { random_rules }

test "a circuit agrees with the plain meaning, before and after an operation" (seed: u32) {
  var rng = random.new(seed)
  rules = random_rules(edit rng)
  operation = rules.operations[0]
  sizes: List<Size> = [1 + rng.below(4), 1 + rng.below(2)]
  arguments: Row = operation.parameters.map(parameter => Size(rng.below(sizes[parameter.kind])))

  // With every row known, each wire folds to a constant.
  (_, unknown) = unknown_world(rules, sizes, sizes)
  inputs = unknown.tables.flat_map(rows => rows.values())
  high_inputs = Set.of(inputs.filter(_ => rng.below(3) == 0))
  before = unknown.with_inputs(high_inputs)
  var circuit = Circuit(), known = copy unknown
  for edit rows in known.tables {
    for row in rows.keys() { rows[row] = constant(high_inputs.has(wire_of(rows, row))) }
  }

  // So does an open argument's, if its steps are constants.
  terms = List.filled_by(arguments.size, at => {
    last = sizes[operation.parameters[at].kind] - 1
    steps = List.filled_by(last, step => constant(step < arguments[at]))
    if rng.below(2) == 0 { Term.known(arguments[at]) } else { Term.open(steps) }
  })

  after = before.updated(operation, arguments)
  var known_after = known.updated(edit circuit, operation, terms)
  for relation, rows in known_after.tables {
    for row, wire in rows { expect wire == constant(after.tables[relation].has(row)) }
  }

  expect known.differs_from(edit circuit, known_after)
    == constant(before.is_changed_by(operation, arguments))
  promise = operation.promises[0].formula
  expect known_after.ground(edit circuit, promise, terms)
    == constant(after.satisfies_since(before, promise, arguments))
  for condition in rules.conditions {
    formula = condition.formula
    (held, holds) = (before.satisfies(formula, []), after.satisfies(formula, []))
    expect known.ground(edit circuit, formula, []) == constant(held)
    expect known_after.ground(edit circuit, formula, []) == constant(holds)

    is_as_it_was: Formula = :equivalent(:before(formula), formula)
    expect after.satisfies_since(before, is_as_it_was, []) == (held == holds)
    expect known_after.ground(edit circuit, is_as_it_was, []) == constant(held == holds)
  }
}
