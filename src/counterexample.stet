// The only way to make a Counterexample is to replay it, so no slip in the search can report a
// false one.
import ./rules { Operation, Rules, Statement, Variable }
import ./world { Individual, World, choices }

pub type Counterexample {
  pub readonly rules: Rules,
  pub readonly operation: Operation,
  pub readonly arguments: List<Individual>,
  pub readonly broken_at: Size,  // A position in rules.conditions.
  pub readonly before: World,
  pub readonly after: World,
}
  claim @broken_at < @rules.conditions.size
  claim @before.tables.size == @rules.relations.size and @after.tables.size == @before.tables.size
  // It starts in a possible state that meets every condition and the prerequisites.
  claim @before.state().allows(@rules, @operation, @arguments)
  // It ends in the state that the operation makes, which breaks the named condition.
  claim @after.stands_for(@before.state().updated(@operation, @arguments))
  claim not @before.state().keeps(@rules.conditions[@broken_at], @operation, @arguments)
  // That takes a changed row.
  claim @before.state().is_changed_by(@operation, @arguments)
  // The relations that the operation doesn't mention are shown exactly as they were.
  claim every relation in 0..@before.tables.size {
    @operation.changes.any(change => change.relation == relation)
      or identical(@after.tables[relation], @before.tables[relation])
  }

// Returns none unless `before` is valid, permits the operation, and is left breaking the condition.
pub fn replay(
  rules: Rules,
  operation: Operation,
  arguments: [Individual],
  broken_at: Size,
  before: World,
) -> Counterexample? {
  require broken_at < rules.conditions.size
  claim (result is not none)
    == (before.state().allows(rules, operation, arguments)
      and not before.state().keeps(rules.conditions[broken_at], operation, arguments))
  claim if result is some(found) {
    found.rules == rules
      and found.operation == operation
      and found.arguments == arguments
      and found.broken_at == broken_at
      and identical(found.before, before)
  }

  if not before.allows(rules, operation, arguments) { return none }

  after = before.updated(operation, arguments)
  if after.satisfies(rules.conditions[broken_at].formula, []) { return none }
  Counterexample { rules, operation, arguments, broken_at, before, after }
}

pub fn Counterexample.broken(self) -> read Statement { @rules.conditions[@broken_at] }

// If the broken condition starts with `all` or `no`, returns its variables, and a choice of them
// for which it fails.
pub fn Counterexample.culprits(self) -> (List<Variable>, List<Individual>)? {
  claim if result is some((variables, choice)) {
    after = @before.state().updated(@operation, @arguments)
    @rules.conditions[@broken_at].formula is :quantified(quantifier, forbidden)
      and quantifier.variables == variables
      and quantifier.at_most == 0
      and after.choices(variables).has(choice)
      and after.satisfies(forbidden, choice)
  }

  :quantified(quantifier, body) = @broken().formula else return none
  if quantifier.at_most != 0 { return none }

  for choice in choices(quantifier.variables, @after.sizes) {
    if @after.satisfies(body, choice) { return (quantifier.variables, choice) }
  }

  panic("a count of at most 0 only fails if some choice is counted")
}
