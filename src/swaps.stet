// Exchanging the numbers of two individuals of one kind, which no rule can notice.
part proofs/swaps

import ./kinds { change_fits, formula_fits, is_well_kinded, operation_fits, row_fits }
import ./meaning {
  Attempt, Fact, State, bounds_for, chains_grow, chains_stay_within, fact_for, link, obligations_of,
  values_for,
}
import ./rules { Change, Formula, KindId, Operation, Relation, RelationId, Rules, Slot, Variable }
import ./tuples { count_by_partners, is_below }
import ./world { Individual, Row }

pub data Swap { kind: KindId, first: Individual, second: Individual }

pub fn Swap.applied_to(self, take row: Row, columns: [Variable]) -> Row {
  claim result == @on_row(row, columns)

  for at, column in columns {
    if column.kind != @kind { continue }
    if row[at] == @first { row[at] = @second } else if row[at] == @second { row[at] = @first }
  }

  row
}

pub spec fn Swap.on(self, individual: Individual, kind: KindId) -> Individual {
  if kind != @kind { return individual }
  if individual == @first { @second } else if individual == @second { @first } else { individual }
}

pub spec fn Swap.on_row(self, row: [Individual], columns: [Variable]) -> [Individual] {
  opaque

  claim result.size == row.size
  claim every at in 0..row.size {
    result[at] == if at < columns.size { @on(row[at], columns[at].kind) } else { row[at] }
  }

  range_list(0, row.size)
    .map(at => if at < columns.size { @on(row[at], columns[at].kind) } else { row[at] })
}

pub spec fn Swap.on_fact(self, fact: Fact, relations: [Relation]) -> Fact {
  relation = relations.get(fact.relation) else return fact
  Fact { relation: fact.relation, row: @on_row(fact.row, relation.columns) }
}

pub spec fn Swap.on_state(self, state: State, relations: [Relation]) -> State {
  opaque

  claim @turns(state, result, relations)

  prove every fact: Fact { @on_fact(@on_fact(fact, relations), relations) == fact }

  State { sizes: state.sizes, facts: state.facts.map(fact => @on_fact(fact, relations)) }
}

pub spec fn Swap.turns(self, state: State, renamed: State, relations: [Relation]) -> Bool {
  renamed.sizes == state.sizes
    and every fact: Fact { renamed.has(@on_fact(fact, relations)) == state.has(fact) }
}

// Whether both individuals exist.
pub spec fn Swap.is_within(self, sizes: [Size]) -> Bool {
  @kind < sizes.size and @first < sizes[@kind] and @second < sizes[@kind]
}

// Whether `other` is allowed too, in a world of the same size, changes a row just if the attempt
// does, and breaks the same conditions and promises.
pub spec fn is_matched(
  attempt: Attempt,
  other: Attempt,
  rules: Rules,
  operation: Operation,
) -> Bool {
  other.state.sizes == attempt.state.sizes
    and other.state.allows(rules, operation, other.arguments)
    and other.state.is_changed_by(operation, other.arguments)
      == attempt.state.is_changed_by(operation, attempt.arguments)
    and every obligation in obligations_of(rules, operation) {
      other.state.keeps(obligation, operation, other.arguments)
        == attempt.state.keeps(obligation, operation, attempt.arguments)
    }
}

pub spec fn Swap.on_attempt(self, attempt: Attempt, rules: Rules, operation: Operation) -> Attempt {
  Attempt {
    state: @on_state(attempt.state, rules.relations),
    arguments: @on_row(attempt.arguments, operation.parameters),
  }
}

pub proof fn no_rule_notices(swap: Swap, attempt: Attempt, rules: Rules, operation: Operation) {
  require is_well_kinded(rules), operation_fits(operation, rules.relations)
  require swap.is_within(attempt.state.sizes)
  require attempt.state.allows(rules, operation, attempt.arguments)
  claim is_matched(attempt, swap.on_attempt(attempt, rules, operation), rules, operation)

  Attempt { state, arguments } = attempt
  other = swap.on_attempt(attempt, rules, operation)
  relations = rules.relations

  prove other.state.is_possible(rules)
  prove every formula in operation.prerequisites {
    other.state.satisfies(formula, other.arguments)
  } by {
    formula_agrees(
      swap, state, other.state, state, other.state, relations, formula, operation.parameters,
      arguments,
    )
  }

  after = state.updated(operation, arguments)
  other_after = other.state.updated(operation, other.arguments)
  updates_agree(swap, state, other.state, relations, operation, arguments)
  prove every fact: Fact {
    moved = swap.on_fact(fact, relations)
    (other_after.has(moved) == other.state.has(moved)) == (after.has(fact) == state.has(fact))
      and (other_after.has(fact) == other.state.has(fact)) == (after.has(moved) == state.has(moved))
  }

  prove every condition in rules.conditions { other.state.satisfies(condition.formula, []) } by {
    formula_agrees(
      swap,
      state,
      other.state,
      state,
      other.state,
      relations,
      condition.formula,
      [],
      [],
    )
  }

  prove every obligation in obligations_of(rules, operation) {
    other.state.keeps(obligation, operation, other.arguments)
      == state.keeps(obligation, operation, arguments)
  } by {
    formula = obligation.statement.formula
    scope = if obligation.sort == :own_promise { operation.parameters } else { [] }
    values = values_for(obligation, arguments)
    formula_agrees(swap, after, other_after, state, other.state, relations, formula, scope, values)
  }
}
