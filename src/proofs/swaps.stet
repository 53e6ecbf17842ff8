part of swaps

pub proof fn row_turns_back(swap: Swap, row: [Individual], columns: [Variable]) {
  about swap.on_row(swap.on_row(row, columns), columns)
  claim swap.on_row(swap.on_row(row, columns), columns) == row
}

pub proof fn fact_turns_back(swap: Swap, fact: Fact, relations: [Relation]) {
  claim swap.on_fact(swap.on_fact(fact, relations), relations) == fact
}

proof fn rows_join(
  swap: Swap,
  values: [Individual],
  scope: [Variable],
  choice: [Individual],
  variables: [Variable],
) {
  require values.size == scope.size
  claim swap.on_row(values + choice, scope + variables)
    == swap.on_row(values, scope) + swap.on_row(choice, variables)
}

proof fn a_choice_stays_one(swap: Swap, state: State, variables: [Variable], choice: [Individual]) {
  require swap.is_within(state.sizes), state.choices(variables).has(choice)
  claim state.choices(variables).has(swap.on_row(choice, variables))

  prove is_below(swap.on_row(choice, variables), bounds_for(variables, state.sizes))
}

proof fn facts_agree(
  swap: Swap,
  relations: [Relation],
  relation: RelationId,
  slots: [Slot],
  scope: [Variable],
  values: [Individual],
) {
  require row_fits(relation, slots, relations, scope), values.size == scope.size
  claim fact_for(relation, slots, swap.on_row(values, scope))
    == swap.on_fact(fact_for(relation, slots, values), relations)
}

proof fn counts_agree(
  swap: Swap,
  state: State,
  variables: [Variable],
  passes: fn(Row) -> Bool,
  other_passes: fn(Row) -> Bool,
) {
  choices = state.choices(variables)

  require swap.is_within(state.sizes)
  require every choice in choices {
    passes(choice) == other_passes(swap.on_row(choice, variables))
  }

  claim choices.count(passes) == choices.count(other_passes)

  prove every choice in choices {
    renamed = swap.on_row(choice, variables)
    choices.has(renamed) and swap.on_row(renamed, variables) == choice
  } by {
    a_choice_stays_one(swap, state, variables, choice)
  }

  count_by_partners(choices, passes, choices, other_passes, each => swap.on_row(each, variables))
  count_by_partners(choices, other_passes, choices, passes, each => swap.on_row(each, variables))
}

proof fn chains_carry_over(
  swap: Swap,
  state: State,
  renamed: State,
  relation: RelationId,
  kind: KindId,
  from: Individual,
) {
  require every a: Individual, b: Individual {
    if state.has(link(relation, a, b)) {
      renamed.has(link(relation, swap.on(a, kind), swap.on(b, kind)))
    }
  }

  claim every to: Individual {
    if state.has_chain(relation, from, to) {
      renamed.has_chain(relation, swap.on(from, kind), swap.on(to, kind))
    }
  }

  start = swap.on(from, kind)
  chains_grow(renamed, relation, start)
  chains_stay_within(
    state,
    relation,
    from,
    to => renamed.has_chain(relation, start, swap.on(to, kind)),
  )
}

proof fn chains_agree(
  swap: Swap,
  state: State,
  renamed: State,
  relations: [Relation],
  relation: RelationId,
  kind: KindId,
  from: Individual,
  to: Individual,
) {
  require swap.turns(state, renamed, relations), relation < relations.size
  require relations[relation].columns is [first, second]
    and first.kind == kind
    and second.kind == kind
  claim renamed.has_chain(relation, swap.on(from, kind), swap.on(to, kind))
    == state.has_chain(relation, from, to)

  prove every a: Individual, b: Individual {
    moved = link(relation, swap.on(a, kind), swap.on(b, kind))
    renamed.has(moved) == state.has(link(relation, a, b))
      and state.has(moved) == renamed.has(link(relation, a, b))
  }

  chains_carry_over(swap, state, renamed, relation, kind, from)
  chains_carry_over(swap, renamed, state, relation, kind, swap.on(from, kind))
}

proof fn formula_agrees(
  swap: Swap,
  state: State,
  renamed: State,
  past: State,
  renamed_past: State,
  relations: [Relation],
  formula: Formula,
  scope: [Variable],
  values: [Individual],
) {
  others = swap.on_row(values, scope)

  require swap.turns(state, renamed, relations), swap.is_within(state.sizes)
  require swap.turns(past, renamed_past, relations), swap.is_within(past.sizes)
  require formula_fits(formula, relations, scope), values.size == scope.size

  claim renamed.satisfies_since(renamed_past, formula, others)
    == state.satisfies_since(past, formula, values)

  if formula is :fact(relation, slots) {
    facts_agree(swap, relations, relation, slots, scope, values)
  }

  if formula is :chain(relation, from, to) {
    chains_agree(
      swap,
      state,
      renamed,
      relations,
      relation,
      scope[from].kind,
      values[from],
      values[to],
    )
  }

  if formula is :before(inner) {
    formula_agrees(swap, past, renamed_past, past, renamed_past, relations, inner, scope, values)
  }

  if formula is :negation(inner) {
    formula_agrees(swap, state, renamed, past, renamed_past, relations, inner, scope, values)
  }

  if formula is :all_of(parts) | :any_of(parts) {
    prove every part in parts {
      renamed.satisfies_since(renamed_past, part, others)
        == state.satisfies_since(past, part, values)
    } by {
      formula_agrees(swap, state, renamed, past, renamed_past, relations, part, scope, values)
    }
  }

  if formula is :equivalent(left, right) {
    formula_agrees(swap, state, renamed, past, renamed_past, relations, left, scope, values)
    formula_agrees(swap, state, renamed, past, renamed_past, relations, right, scope, values)
  }

  if formula is :quantified(quantifier, body) {
    variables = quantifier.variables
    prove every choice in state.choices(variables) {
      renamed.satisfies_since(renamed_past, body, others + swap.on_row(choice, variables))
        == state.satisfies_since(past, body, values + choice)
    } by {
      rows_join(swap, values, scope, choice, variables)
      formula_agrees(
        swap,
        state,
        renamed,
        past,
        renamed_past,
        relations,
        body,
        scope + variables,
        values + choice,
      )
    }

    counts_agree(
      swap,
      state,
      variables,
      choice => state.satisfies_since(past, body, values + choice),
      choice => renamed.satisfies_since(renamed_past, body, others + choice),
    )
  }
}

proof fn selections_carry_over(
  swap: Swap,
  state: State,
  renamed: State,
  relations: [Relation],
  change: Change,
  parameters: [Variable],
  arguments: [Individual],
  fact: Fact,
) {
  others = swap.on_row(arguments, parameters)

  require swap.turns(state, renamed, relations), swap.is_within(state.sizes)
  require change_fits(change, relations, parameters), arguments.size == parameters.size

  claim if state.selects(change, arguments, fact) {
    renamed.selects(change, others, swap.on_fact(fact, relations))
  }

  choices = state.choices(change.variables)
  if choices.first_where(each => state.selects_by(change, arguments + each, fact)) is some(choice) {
    scope = parameters + change.variables
    a_choice_stays_one(swap, state, change.variables, choice)
    rows_join(swap, arguments, parameters, choice, change.variables)
    formula_agrees(
      swap,
      state,
      renamed,
      state,
      renamed,
      relations,
      change.filter,
      scope,
      arguments + choice,
    )
    facts_agree(swap, relations, change.relation, change.arguments, scope, arguments + choice)
  }
}

proof fn updates_agree(
  swap: Swap,
  state: State,
  renamed: State,
  relations: [Relation],
  operation: Operation,
  arguments: [Individual],
) {
  parameters = operation.parameters
  others = swap.on_row(arguments, parameters)

  require swap.turns(state, renamed, relations), swap.is_within(state.sizes)
  require operation_fits(operation, relations), arguments.size == parameters.size

  claim swap.turns(
    state.updated(operation, arguments),
    renamed.updated(operation, others),
    relations,
  )

  // A swap undoes itself, so what carries over one way carries back too.
  prove swap.turns(renamed, state, relations)

  prove every fact: Fact {
    every change in operation.changes {
      renamed.selects(change, others, swap.on_fact(fact, relations))
        == state.selects(change, arguments, fact)
    }
  } by {
    moved = swap.on_fact(fact, relations)
    selections_carry_over(swap, state, renamed, relations, change, parameters, arguments, fact)
    selections_carry_over(swap, renamed, state, relations, change, parameters, others, moved)
  }
}
