part of renamings

// The digits of a world's number, from the most significant.
pub spec fn facts_of(tables: [Table]) -> [Fact] {
  rows = tables.last() else return []
  facts_of(tables[..tables.size - 1]) + facts_in(tables.size - 1, rows)
}

pub spec fn facts_in(relation: RelationId, rows: Table) -> [Fact] {
  rows.entry_list().map(entry => Fact { relation, row: entry.key })
}

// How far the state's number is below the largest that those digits could make.
pub spec fn distance_from_largest(facts: [Fact], state: State) -> Int {
  claim result >= 0

  last = facts.last() else return 0
  2 * distance_from_largest(facts[..facts.size - 1], state) + Int(not state.has(last))
}

// Is 1 if the first state's number is the larger, -1 if the second's is, and otherwise 0.
pub spec fn compare(facts: [Fact], first: State, second: State) -> Int {
  claim -1 <= result <= 1
  claim (result < 0) == (distance_from_largest(facts, second) < distance_from_largest(facts, first))
  claim (result > 0) == (distance_from_largest(facts, second) > distance_from_largest(facts, first))
  claim if result == 0 {
    every fact in facts { first.has(fact) == second.has(fact) }
  }

  last = facts.last() else return 0
  earlier = compare(facts[..facts.size - 1], first, second)
  if earlier != 0 { earlier } else { Int(first.has(last)) - Int(second.has(last)) }
}

// The same, for the numbers that the pairs' first and second wires make.
spec fn compare_pairs(pairs: [(Wire, Wire)], setting: Setting) -> Int {
  (left, right) = pairs.last() else return 0
  earlier = compare_pairs(pairs[..pairs.size - 1], setting)
  if earlier != 0 { earlier } else { Int(setting.is_true(left)) - Int(setting.is_true(right)) }
}

proof fn the_first_difference_decides(pairs: [(Wire, Wire)], count: Int, setting: Setting) {
  require 0 <= count <= pairs.size

  about compare_pairs(pairs[..count], setting)
  claim if compare_pairs(pairs[..count], setting) != 0 {
    compare_pairs(pairs, setting) == compare_pairs(pairs[..count], setting)
  }

  if count < pairs.size {
    the_first_difference_decides(pairs[..pairs.size - 1], count, setting)
  }
}

pub spec fn moves_only_bystanders(
  swap: Swap,
  parameters: [Variable],
  arguments: [Individual],
) -> Bool {
  min(swap.first, swap.second) >= unused_from(swap.kind, parameters, arguments)
}

// Whether no swap of two bystanders makes the state's number larger.
pub spec fn is_largest(
  state: State,
  facts: [Fact],
  rules: Rules,
  parameters: [Variable],
  arguments: [Individual],
) -> Bool {
  every swap: Swap {
    if swap.is_within(state.sizes) and moves_only_bystanders(swap, parameters, arguments) {
      compare(facts, state, swap.on_state(state, rules.relations)) >= 0
    }
  }
}

pub spec fn is_largest_in(
  world: OpenWorld,
  state: State,
  setting: Setting,
  rules: Rules,
  parameters: [Variable],
  arguments: [Individual],
) -> Bool {
  world.population.shows(state.sizes, setting)
    and shows_rows(world.tables, state, setting)
    and is_largest(state, facts_of(world.tables), rules, parameters, arguments)
}

// Each swap that makes the number larger brings it closer to its limit, so they can't go on
// forever.
pub proof fn some_renaming_is_largest(
  attempt: Attempt,
  facts: [Fact],
  rules: Rules,
  operation: Operation,
) {
  parameters = operation.parameters
  arguments = attempt.arguments

  require is_well_kinded(rules), operation_fits(operation, rules.relations)
  require attempt.state.allows(rules, operation, arguments)
  decreases distance_from_largest(facts, attempt.state)

  claim has_largest_match(attempt, facts, rules, operation)

  prove every swap: Swap {
    if swap.is_within(attempt.state.sizes)
        and moves_only_bystanders(swap, parameters, arguments)
        and compare(facts, attempt.state, swap.on_state(attempt.state, rules.relations)) < 0 {
      has_largest_match(attempt, facts, rules, operation)
    }
  } by {
    no_rule_notices(swap, attempt, rules, operation)
    prove swap.on_row(arguments, parameters) == arguments
    some_renaming_is_largest(swap.on_attempt(attempt, rules, operation), facts, rules, operation)
  }
}

pub spec fn has_largest_match(
  attempt: Attempt,
  facts: [Fact],
  rules: Rules,
  operation: Operation,
) -> Bool {
  any state: State {
    is_matched(attempt, Attempt { state, arguments: attempt.arguments }, rules, operation)
      and is_largest(state, facts, rules, operation.parameters, attempt.arguments)
  }
}
