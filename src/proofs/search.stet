part of search

// Whether this is an allowed attempt that's left in when renamings are skipped.
spec fn is_searched(
  attempt: Attempt,
  world: OpenWorld,
  rules: Rules,
  operation: Operation,
) -> Bool {
  Attempt { state, arguments } = attempt
  state.allows(rules, operation, arguments)
    and are_lowest(arguments, operation.parameters)
    and is_largest(state, facts_of(world.tables), rules, operation.parameters, arguments)
}

// Whether the setting gives the world the attempt's state, and the terms its arguments.
spec fn is_shown(attempt: Attempt, world: OpenWorld, terms: [Term], setting: Setting) -> Bool {
  world.shows(attempt.state, setting) and values_of(terms, setting) == attempt.arguments
}

// Whether there's a counterexample, and a world of these sizes would be no smaller.
spec fn is_as_small(found: Counterexample?, sizes: [Size]) -> Bool {
  found is some(example) and not precedes(sizes, example.before.sizes)
}

spec fn is_no_worse(found: Counterexample?, earlier: Counterexample?) -> Bool {
  every size: Sizes {
    if is_as_small(earlier, size.counts) { is_as_small(found, size.counts) }
  }
}

spec fn is_right_for(
  found: Counterexample?,
  rules: Rules,
  operation: Operation,
  obligation: Int,
  limits: [Size],
) -> Bool {
  if found is some(example) {
    is_about(example, rules, operation, obligation) and is_within(example.before.sizes, limits)
  }
}

// Whether all that has been found is of these rules and this operation, is within the limits, and
// isn't skipped.
spec fn Progress.is_true_of(self, limits: [Size], rules: Rules, operation: Operation) -> Bool {
  @counterexamples.size == obligations_of(rules, operation).size
    and (not @is_ever_permitted
      or any attempt: Attempt { is_in_scope(attempt, rules, operation, limits) })
    and (not @ever_changes_a_row or (@is_ever_permitted and can_change(operation, rules, limits)))
    and (every at, obligation in obligations_of(rules, operation) {
      if @skipped.has(obligation.statement.name) { @counterexamples[at] is none }
    })
    and every at, found in @counterexamples { is_right_for(found, rules, operation, at, limits) }
}

// Whether this has all that was found earlier, or something smaller in its place.
spec fn Progress.adds_to(self, earlier: Progress) -> Bool {
  @counterexamples.size == earlier.counterexamples.size
    and @skipped == earlier.skipped
    and (@is_ever_permitted or not earlier.is_ever_permitted)
    and (@ever_changes_a_row or not earlier.ever_changes_a_row)
    and every at, found in @counterexamples { is_no_worse(found, earlier.counterexamples[at]) }
}

// Whether running the operation here would show nothing new, and nothing smaller.
spec fn Progress.accounts_for(
  self,
  state: State,
  arguments: [Individual],
  rules: Rules,
  operation: Operation,
) -> Bool {
  @is_ever_permitted
    and (@ever_changes_a_row or not state.is_changed_by(operation, arguments))
    and @counterexamples.size == obligations_of(rules, operation).size
    and every at, obligation in obligations_of(rules, operation) {
      @skipped.has(obligation.statement.name)
        or is_as_small(@counterexamples[at], state.sizes)
        or state.keeps(obligation, operation, arguments)
    }
}

// Whether this accounts for every world within the limits that has fewer people than that.
spec fn Progress.covers(
  self,
  people: Int,
  limits: [Size],
  rules: Rules,
  operation: Operation,
) -> Bool {
  every attempt: Attempt {
    if is_in_scope(attempt, rules, operation, limits)
        and (attempt.state.sizes.get(person) else 0) < people {
      @accounts_for(attempt.state, attempt.arguments, rules, operation)
    }
  }
}

// The setting of the circuit whose inputs are the attempt's individuals, rows and arguments.
pub spec fn setting_for(
  attempt: Attempt,
  circuit: Circuit,
  fewest: [Size],
  most: [Size],
  rules: Rules,
  parameters: [Variable],
) -> Setting {
  opaque

  spec members = optional_members(fewest, most, most.size)
  spec facts = possible_facts(rules.relations, most)
  spec steps = step_values(attempt.arguments, parameters, most, parameters.size)

  require circuit.input_count == members.size + facts.size + steps.size

  claim circuit.agrees(result) and members_match(members, attempt.state.sizes, result)
  claim inputs_match(members.size, facts, attempt.state, result)
  claim inputs_are(members.size + facts.size, steps, result)

  circuit.settled(
    optional_members(fewest, most, most.size).map(member => member.exists(attempt.state.sizes))
      + possible_facts(rules.relations, most).map(fact => attempt.state.has(fact))
      + step_values(attempt.arguments, parameters, most, parameters.size)
  )
}

// Any attempt can be renamed into one that the search looked at, and that's a setting of its
// circuit.
proof fn nothing_was_skipped(
  attempt: Attempt,
  progress: Progress,
  circuit: Circuit,
  world: OpenWorld,
  open: [Term],
  fewest: [Size],
  argument_lists: [Row],
  listed: Size,
  rules: Rules,
  operation: Operation,
) {
  sizes = attempt.state.sizes
  most = world.population.most
  parameters = operation.parameters
  members = optional_members(fewest, most, most.size)
  facts = possible_facts(rules.relations, most)

  require is_well_kinded(rules), operation_fits(operation, rules.relations)
  require is_within(fewest, sizes), is_in_scope(attempt, rules, operation, most)
  require circuit.input_count
    == members.size + facts.size + step_count(parameters, most, parameters.size)
  require every state: State, setting: Setting {
    if state.sizes == sizes
        and state.is_possible(rules)
        and members_match(members, sizes, setting)
        and inputs_match(members.size, facts, state, setting) {
      world.shows(state, setting)
    }
  }

  require every row: Arguments, setting: Setting {
    steps = step_values(row.values, parameters, most, parameters.size)
    if is_below(row.values, bounds_for(parameters, most))
        and are_lowest(row.values, parameters)
        and inputs_are(members.size + facts.size, steps, setting) {
      values_of(open, setting) == row.values
    }
  }

  require has_all_lowest(argument_lists, parameters, most, listed)
  require every each: Attempt, setting: Setting {
    if is_within(fewest, each.state.sizes)
        and circuit.agrees(setting)
        and is_shown(each, world, open, setting)
        and is_searched(each, world, rules, operation)
        and argument_lists.has(each.arguments[..listed]) {
      progress.accounts_for(each.state, each.arguments, rules, operation)
    }
  }

  claim progress.accounts_for(attempt.state, attempt.arguments, rules, operation)

  lowest = with_lowest_arguments(attempt, 0, rules, operation)
  row = Arguments { values: lowest.arguments }
  prove is_below(row.values, bounds_for(parameters, most))
  prove argument_lists.has(row.values[..listed])
  some_renaming_is_largest(lowest, facts_of(world.tables), rules, operation)
  prove every state: State {
    if state.sizes == sizes
        and is_searched(Attempt { state, arguments: lowest.arguments }, world, rules, operation) {
      progress.accounts_for(state, lowest.arguments, rules, operation)
    }
  } by {
    renamed = Attempt { state, arguments: lowest.arguments }
    setting = setting_for(renamed, circuit, fewest, most, rules, parameters)
    prove is_shown(renamed, world, open, setting)
  }
}

// One finding's counterexample is among the worlds that the other searched.
proof fn a_fault_carries_over(one: Finding, at: Size, other: Finding, other_at: Size) {
  require ask_the_same(one, at, other, other_at)
  claim if one.counterexamples[at] is some(example) {
    is_as_small(other.counterexamples[other_at], example.before.sizes)
  }

  if one.counterexamples[at] is some(example) {
    (state, arguments) = (example.before.state(), example.arguments)
    prove is_in_scope(Attempt { state, arguments }, other.rules, other.operation, other.limits)
  }
}
