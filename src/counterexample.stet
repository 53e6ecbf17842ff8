// The only way to make a Counterexample is to replay it, so no slip in the search can report a
// false one.
import ./rules { Condition, Operation, Rules, Variable }
import ./world { Individual, World, choices }

pub type Counterexample {
  pub readonly rules: Rules,
  pub readonly operation: Operation,
  pub readonly arguments: List<Individual>,
  pub readonly broken: Condition,
  pub readonly before: World,
  pub readonly after: World,
}
  claim every condition in @rules.conditions { @before.satisfies(condition.formula, []) }
  claim every formula in @operation.prerequisites { @before.satisfies(formula, @arguments) }
  claim identical(@after, @before.updated(@operation, @arguments))
  claim not @after.satisfies(@broken.formula, [])

// Returns none unless `before` is valid, permits the operation, and is left breaking the condition.
pub fn replay(
  rules: Rules,
  operation: Operation,
  arguments: [Individual],
  broken: Condition,
  before: World,
) -> Counterexample? {
  if not fits(arguments, operation.parameters, before) { return none }
  for relation, rows in before.tables {
    if not rows.all(row => fits(row, rules.relations[relation].columns, before)) { return none }
  }

  if not before.is_valid(rules) or not before.permits(operation, arguments) { return none }

  after = before.updated(operation, arguments)
  if after.satisfies(broken.formula, []) { return none }
  Counterexample { rules, operation, arguments, broken, before, after }
}

// Tests that there's one individual for each variable, and that the world has them all.
fn fits(individuals: [Individual], variables: [Variable], world: World) -> Bool {
  if individuals.size != variables.size { return false }
  for at, variable in variables {
    if individuals[at] >= world.sizes[variable.kind] { return false }
  }

  true
}

// If the broken condition starts with `all` or `no`, returns its variables, and a choice of them
// for which it fails.
pub fn Counterexample.culprits(self) -> (List<Variable>, List<Individual>)? {
  :quantified(quantifier, body) = @broken.formula else return none
  if quantifier.at_most != 0 { return none }

  for choice in choices(quantifier.variables, @after.sizes) {
    if @after.satisfies(body, choice) { return (quantifier.variables, choice) }
  }

  panic("a count of at most 0 only fails if some choice is counted")
}
