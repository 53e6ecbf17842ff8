part of meaning

spec fn State.selected_by(self, change: Change, arguments: [Individual]) -> [Fact] {
  opaque

  claim every fact: Fact { result.has(fact) == @selects(change, arguments, fact) }

  @choices(change.variables)
    .filter(choice => @satisfies(change.filter, arguments + choice))
    .map(choice => fact_for(change.relation, change.arguments, arguments + choice))
}

spec fn State.added_by(self, changes: [Change], arguments: [Individual]) -> [Fact] {
  claim every fact: Fact { result.has(fact) == @affects(:add, changes, arguments, fact) }

  last = changes.last() else return []
  earlier = @added_by(changes[..changes.size - 1], arguments)
  if last.effect == :add { earlier + @selected_by(last, arguments) } else { earlier }
}

pub proof fn a_row_is_a_chain(
  state: State,
  relation: RelationId,
  from: Individual,
  to: Individual,
) {
  about state.has_chain(relation, from, to)
  claim if state.has(link(relation, from, to)) { state.has_chain(relation, from, to) }

  chains_grow(state, relation, from)
}

pub proof fn chains_grow(state: State, relation: RelationId, from: Individual) {
  claim every to: Individual {
    if state.has(link(relation, from, to)) { state.has_chain(relation, from, to) }
  } by {
    prove state.leads(relation, from, to, Length { rows: 1 })
  }

  claim every middle: Individual, to: Individual {
    if state.has_chain(relation, from, middle) and state.has(link(relation, middle, to)) {
      state.has_chain(relation, from, to)
    }
  } by {
    prove every length: Length {
      if state.leads(relation, from, middle, length) {
        state.leads(relation, from, to, Length { rows: length.rows + 1 })
      }
    }
  }
}

// If `start`'s rows lead into a group, and no row leads out of it, so do `start`'s chains.
pub proof fn chains_stay_within(
  state: State,
  relation: RelationId,
  start: Individual,
  is_inside: fn(Individual) -> Bool,
) {
  require every from: Individual, to: Individual {
    if (from == start or is_inside(from)) and state.has(link(relation, from, to)) { is_inside(to) }
  }

  claim every to: Individual {
    if state.has_chain(relation, start, to) { is_inside(to) }
  }

  prove every to: Individual, length: Length {
    if state.leads(relation, start, to, length) { is_inside(to) }
  } by {
    stays_for_length(state, relation, start, is_inside, length)
  }
}

proof fn stays_for_length(
  state: State,
  relation: RelationId,
  start: Individual,
  is_inside: fn(Individual) -> Bool,
  length: Length,
) {
  require every from: Individual, to: Individual {
    if (from == start or is_inside(from)) and state.has(link(relation, from, to)) { is_inside(to) }
  }

  decreases length.rows
  claim every to: Individual {
    if state.leads(relation, start, to, length) { is_inside(to) }
  }

  if length.rows > 1 {
    stays_for_length(state, relation, start, is_inside, Length { rows: length.rows - 1 })
  }
}

pub proof fn chains_join(state: State, relation: RelationId, from: Individual, middle: Individual) {
  require state.has_chain(relation, from, middle)
  claim every to: Individual {
    if state.has_chain(relation, middle, to) { state.has_chain(relation, from, to) }
  }

  chains_grow(state, relation, from)
  chains_stay_within(state, relation, middle, to => state.has_chain(relation, from, to))
}
