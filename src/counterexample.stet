// The only way to make a Counterexample is to replay it, so no slip in the search can report a
// false one.
import ./meaning { obligations_of, values_for }
import ./population { Sizes }
import ./rules { Obligation, Operation, Rules, Variable }
import ./tuples { is_within, precedes }
import ./world { Individual, World, choices, visible_to }

pub type Counterexample {
  pub readonly rules: Rules,
  pub readonly operation: Operation,
  pub readonly arguments: List<Individual>,
  pub readonly broken: Obligation,
  pub readonly before: World,
  pub readonly after: World,
}
  claim obligations_of(@rules, @operation).has(@broken)
  claim @before.tables.size == @rules.relations.size and @after.tables.size == @before.tables.size
  // It starts in a possible state that meets every condition and the prerequisites.
  claim @before.state().allows(@rules, @operation, @arguments)
  // It ends in the state that the operation makes, which breaks the named condition or promise.
  claim @after.stands_for(@before.state().updated(@operation, @arguments))
  claim not @before.state().keeps(@broken, @operation, @arguments)
  // Breaking a condition takes a changed row.
  claim if @broken.sort == :condition { @before.state().is_changed_by(@operation, @arguments) }
  // The relations that the operation doesn't mention are shown exactly as they were.
  claim every relation in 0..@before.tables.size {
    @operation.changes.any(change => change.relation == relation)
      or identical(@after.tables[relation], @before.tables[relation])
  }

// Returns none unless `before` is valid, permits the operation, and is left breaking the
// obligation at that position.
pub fn replay(
  rules: Rules,
  operation: Operation,
  arguments: [Individual],
  broken_at: Size,
  before: World,
) -> Counterexample? {
  spec obligations = obligations_of(rules, operation)
  claim broken_at < obligations.size
  claim (result is not none)
    == (before.state().allows(rules, operation, arguments)
      and not before.state().keeps(obligations[broken_at], operation, arguments))
  claim if result is some(found) {
    found.rules == rules
      and found.operation == operation
      and found.arguments == arguments
      and found.broken == obligations[broken_at]
      and identical(found.before, before)
  }

  broken = rules.obligations(operation)[broken_at]
  if not before.allows(rules, operation, arguments) { return none }

  after = before.updated(operation, arguments)
  if after.satisfies_since(before, broken.statement.formula, visible_to(broken, arguments)) {
    return none
  }

  Counterexample { rules, operation, arguments, broken, before, after }
}

// If the broken formula starts with `all` or `no`, returns its variables, and a choice of them
// for which it fails.
pub fn Counterexample.culprits(self) -> (List<Variable>, List<Individual>)? {
  claim if result is some((variables, choice)) {
    after = @before.state().updated(@operation, @arguments)
    @broken.statement.formula is :quantified(quantifier, forbidden)
      and quantifier.variables == variables
      and quantifier.at_most == 0
      and after.choices(variables).has(choice)
      and after.satisfies_since(
        @before.state(),
        forbidden,
        values_for(@broken, @arguments) + choice,
      )
  }

  :quantified(quantifier, body) = @broken.statement.formula else return none
  if quantifier.at_most != 0 { return none }

  values = visible_to(@broken, @arguments)
  for choice in choices(quantifier.variables, @after.sizes) {
    if @after.satisfies_since(@before, body, values + choice) {
      return (quantifier.variables, choice)
    }
  }

  panic("a count of at most 0 only fails if some choice is counted")
}

// Whether it shows this operation breaking the obligation at this position.
pub spec fn is_about(example: Counterexample, rules: Rules, operation: Operation, at: Int) -> Bool {
  example.rules == rules
    and example.operation == operation
    and obligations_of(rules, operation).get(at) == example.broken
}

// Whether there's a counterexample, and a world of these sizes would be no smaller.
pub spec fn is_as_small(found: Counterexample?, sizes: [Size]) -> Bool {
  found is some(example) and not precedes(sizes, example.before.sizes)
}

pub spec fn is_no_worse(found: Counterexample?, earlier: Counterexample?) -> Bool {
  every size: Sizes {
    if is_as_small(earlier, size.counts) { is_as_small(found, size.counts) }
  }
}

pub spec fn is_right_for(
  found: Counterexample?,
  rules: Rules,
  operation: Operation,
  obligation: Int,
  limits: [Size],
) -> Bool {
  if found is some(example) {
    is_about(example, rules, operation, obligation) and is_within(example.before.sizes, limits)
  }
}
