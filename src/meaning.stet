// What the rules language means, as definitions for claims to use. None of this ever runs.
// The evaluator in ./world and the circuits in ./grounding are each proved to agree with it.
part proofs/meaning

import ./rules {
  Change, Effect, Formula, Obligation, Operation, Quantifier, RelationId, Rules, Slot, Statement,
  Variable,
}
import ./tuples { all_below, is_below }
import ./world { Individual }

// That a relation has a row.
pub spec data Fact { relation: RelationId, row: List<Individual> }

// The number of individuals of each kind, and all that's recorded about them.
pub spec data State { sizes: List<Size>, facts: List<Fact> }

// A state, and the arguments to run an operation on.
pub spec data Attempt { state: State, arguments: List<Individual> }

pub spec fn State.has(self, fact: Fact) -> Bool { @facts.has(fact) }

// The parser only gives out slots and kinds that exist, so these defaults are never used.
pub spec fn value_at(values: [Individual], slot: Slot) -> Individual { values.get(slot) else 0 }

pub spec fn bounds_for(variables: [Variable], sizes: [Size]) -> [Size] {
  variables.map(variable => sizes.get(variable.kind) else 0)
}

pub spec fn fact_for(relation: RelationId, slots: [Slot], values: [Individual]) -> Fact {
  Fact { relation, row: slots.map(slot => value_at(values, slot)) }
}

pub spec fn link(relation: RelationId, from: Individual, to: Individual) -> Fact {
  Fact { relation, row: [from, to] }
}

// Every way to choose an individual for each variable.
pub spec fn State.choices(self, variables: [Variable]) -> [List<Individual>] {
  all_below(bounds_for(variables, @sizes))
}

// A condition, a prerequisite or a filter sees only one state.
pub spec fn State.satisfies(self, formula: Formula, values: [Individual]) -> Bool {
  @satisfies_since(self, formula, values)
}

// Whether the formula holds in this state, if `before` reads the earlier one.
pub spec fn State.satisfies_since(
  self,
  earlier: State,
  formula: Formula,
  values: [Individual],
) -> Bool {
  match formula {
    :fact(relation, slots) => @has(fact_for(relation, slots, values))
    :chain(relation, from, to) => @has_chain(relation, value_at(values, from), value_at(values, to))
    :before(inner) => earlier.satisfies_since(earlier, inner, values)
    :same(left, right) => value_at(values, left) == value_at(values, right)
    :negation(inner) => not @satisfies_since(earlier, inner, values)
    :all_of(parts) => every part in parts { @satisfies_since(earlier, part, values) }
    :any_of(options) => any option in options { @satisfies_since(earlier, option, values) }
    :equivalent(left, right) =>
      @satisfies_since(earlier, left, values) == @satisfies_since(earlier, right, values)
    :quantified(quantifier, body) => {
      count = @choices(quantifier.variables)
        .count(choice => @satisfies_since(earlier, body, values + choice))
      admits(quantifier, count)
    }
  }
}

pub spec fn admits(quantifier: Quantifier, count: Int) -> Bool {
  quantifier.at_least <= count and not (quantifier.at_most is some(most) and count > most)
}

pub spec data Length { rows: Int }

pub spec fn State.has_chain(self, relation: RelationId, from: Individual, to: Individual) -> Bool {
  opaque
  any length: Length { @leads(relation, from, to, length) }
}

// Whether exactly that many rows, and at least one, lead from one individual to the other.
pub spec fn State.leads(
  self,
  relation: RelationId,
  from: Individual,
  to: Individual,
  length: Length,
) -> Bool {
  decreases length.rows

  if length.rows <= 1 { return length.rows == 1 and @has(link(relation, from, to)) }
  any middle: Individual {
    @has(link(relation, middle, to))
      and @leads(relation, from, middle, Length { rows: length.rows - 1 })
  }
}

// Whether every row is of a declared relation, and names only individuals who exist.
pub spec fn State.is_possible(self, rules: Rules) -> Bool {
  every fact in @facts {
    fact.relation < rules.relations.size
      and is_below(fact.row, bounds_for(rules.relations[fact.relation].columns, @sizes))
  }
}

// Whether this is a world that meets every condition, and lets the operation run on these
// arguments.
pub spec fn State.allows(
  self,
  rules: Rules,
  operation: Operation,
  arguments: [Individual],
) -> Bool {
  @is_possible(rules)
    and is_below(arguments, bounds_for(operation.parameters, @sizes))
    and (every condition in rules.conditions { @satisfies(condition.formula, []) })
    and (every formula in operation.prerequisites { @satisfies(formula, arguments) })
}

// Whether the change names this row, for some choice of its variables that passes its filter.
pub spec fn State.selects(self, change: Change, arguments: [Individual], fact: Fact) -> Bool {
  any choice in @choices(change.variables) { @selects_by(change, arguments + choice, fact) }
}

pub spec fn State.selects_by(self, change: Change, values: [Individual], fact: Fact) -> Bool {
  @satisfies(change.filter, values) and fact_for(change.relation, change.arguments, values) == fact
}

pub spec fn State.affects(
  self,
  effect: Effect,
  changes: [Change],
  arguments: [Individual],
  fact: Fact,
) -> Bool {
  any change in changes {
    change.effect == effect and @selects(change, arguments, fact)
  }
}

// The state that an operation leaves. The claims are the definition, and the body shows that there
// is such a state.
pub spec fn State.updated(self, operation: Operation, arguments: [Individual]) -> State {
  opaque

  claim result.sizes == @sizes
  claim every fact: Fact {
    is_added = @affects(:add, operation.changes, arguments, fact)
    is_removed = @affects(:remove, operation.changes, arguments, fact)
    result.has(fact) == (is_added or (@has(fact) and not is_removed))
  }

  kept = @facts.filter(fact => not @affects(:remove, operation.changes, arguments, fact))
  State { sizes: @sizes, facts: kept + @added_by(operation.changes, arguments) }
}

// Whether the operation leaves some row there that wasn't, or takes one away.
pub spec fn State.is_changed_by(self, operation: Operation, arguments: [Individual]) -> Bool {
  any fact: Fact { @updated(operation, arguments).has(fact) != @has(fact) }
}

// All that an operation has to keep: the conditions, the top-level promises and its own.
pub spec fn obligations_of(rules: Rules, operation: Operation) -> [Obligation] {
  rules.conditions.map(statement => Obligation { sort: :condition, statement })
    + rules.promises.map(statement => Obligation { sort: :shared_promise, statement })
    + operation.promises.map(statement => Obligation { sort: :own_promise, statement })
}

// Only an operation's own promises see its arguments.
pub spec fn values_for(obligation: Obligation, arguments: [Individual]) -> [Individual] {
  if obligation.sort == :own_promise { arguments } else { [] }
}

// Whether the condition or the promise holds once the operation has run.
pub spec fn State.keeps(
  self,
  obligation: Obligation,
  operation: Operation,
  arguments: [Individual],
) -> Bool {
  after = @updated(operation, arguments)
  after.satisfies_since(self, obligation.statement.formula, values_for(obligation, arguments))
}

// Relations that an operation doesn't mention stay exactly as they were, in the search too.
pub proof fn leaves_other_relations(
  state: State,
  operation: Operation,
  arguments: [Individual],
  fact: Fact,
) {
  require every change in operation.changes { change.relation != fact.relation }
  claim state.updated(operation, arguments).has(fact) == state.has(fact)
}
