part of grounding

// Whether each pair before `next`, in dictionary order, has gained the chains through `middle`.
spec fn has_passed(
  before: Table,
  after: Table,
  middle: Individual,
  count: Int,
  next: (Int, Int),
  setting: Setting,
) -> Bool {
  every from: Individual, to: Individual {
    is_done = to < count and (from < next.0 or (from == next.0 and to < next.1))
    passes = is_on(before, [from, middle], setting) and is_on(before, [middle, to], setting)
    is_on(after, [from, to], setting)
      == (is_on(before, [from, to], setting) or (is_done and passes))
  }
}

proof fn one_more_pair(
  start: Table,
  before: Table,
  after: Table,
  middle: Individual,
  count: Int,
  from: Individual,
  to: Individual,
  setting: Setting,
) {
  require to < count, has_passed(start, before, middle, count, (from, to), setting)
  require every a: Individual, b: Individual {
    if a != from or b != to {
      is_on(after, [a, b], setting) == is_on(before, [a, b], setting)
    }
  }

  require is_on(after, [from, to], setting)
    == (is_on(before, [from, to], setting)
      or (is_on(before, [from, middle], setting) and is_on(before, [middle, to], setting)))
  claim has_passed(start, after, middle, count, (from, to + 1), setting)

  prove is_on(before, [middle, to], setting) == is_on(start, [middle, to], setting)
}

// What's true between rounds: the table has every row, has only real chains, and has joined any
// two of its chains that meet at `lowest` or above.
spec fn is_part_way(
  chains: Table,
  relation: RelationId,
  lowest: Int,
  count: Int,
  state: State,
  setting: Setting,
) -> Bool {
  (every from: Individual, to: Individual {
    if is_on(chains, [from, to], setting) {
      from < count and to < count and state.has_chain(relation, from, to)
    } else {
      not state.has(link(relation, from, to))
    }
  })
    and every from: Individual, middle: Individual, to: Individual {
      if middle >= lowest
          and is_on(chains, [from, middle], setting)
          and is_on(chains, [middle, to], setting) {
        is_on(chains, [from, to], setting)
      }
    }
}

proof fn one_more_round(
  before: Table,
  after: Table,
  relation: RelationId,
  middle: Individual,
  count: Int,
  state: State,
  setting: Setting,
) {
  require is_part_way(before, relation, middle + 1, count, state, setting)
  require has_passed(before, after, middle, count, (count, 0), setting)
  claim is_part_way(after, relation, middle, count, state, setting)

  prove every from: Individual, to: Individual {
    if is_on(after, [from, to], setting) { state.has_chain(relation, from, to) }
  } by {
    if state.has_chain(relation, from, middle) { chains_join(state, relation, from, middle) }
  }
}

proof fn the_last_round_ends_it(
  chains: Table,
  relation: RelationId,
  count: Int,
  state: State,
  setting: Setting,
) {
  require is_part_way(chains, relation, 0, count, state, setting)
  claim shows_chains(chains, relation, state, setting)

  prove every from: Individual, to: Individual {
    if state.has_chain(relation, from, to) { is_on(chains, [from, to], setting) }
  } by {
    chains_stay_within(state, relation, from, each => is_on(chains, [from, each], setting))
  }
}
