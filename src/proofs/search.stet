part of search

spec fn can_run(attempt: Attempt, sizes: [Size], rules: Rules, operation: Operation) -> Bool {
  attempt.state.sizes == sizes and attempt.state.allows(rules, operation, attempt.arguments)
}

// Whether this is an allowed state that's left in when renamings are skipped.
spec fn is_searched(
  state: State,
  arguments: [Individual],
  world: OpenWorld,
  rules: Rules,
  operation: Operation,
) -> Bool {
  state.allows(rules, operation, arguments)
    and is_largest(state, facts_of(world.tables), rules, operation.parameters, arguments)
}

// Whether running the operation here would show nothing that hasn't been found.
spec fn Progress.accounts_for(
  self,
  state: State,
  arguments: [Individual],
  rules: Rules,
  operation: Operation,
) -> Bool {
  @is_ever_permitted
    and @counterexamples.size == rules.conditions.size
    and every at, condition in rules.conditions {
      @counterexamples[at] is not none or state.keeps(condition, operation, arguments)
    }
}

// Whether this has all that was found earlier, and whatever is new was found at these sizes.
spec fn Progress.adds_to(
  self,
  earlier: Progress,
  sizes: [Size],
  rules: Rules,
  operation: Operation,
) -> Bool {
  @counterexamples.size == earlier.counterexamples.size
    and (@is_ever_permitted == earlier.is_ever_permitted
      or (@is_ever_permitted
        and any attempt: Attempt { can_run(attempt, sizes, rules, operation) }))
    and every at, found in @counterexamples {
      identical(found, earlier.counterexamples[at])
        or (earlier.counterexamples[at] is none
          and found is some(example)
          and is_about(example, rules, operation, at)
          and example.before.sizes == sizes)
    }
}

// Whether this is right for the first `tried` sizes.
spec fn Progress.covers(
  self,
  tried: Int,
  bounds: [Size],
  rules: Rules,
  operation: Operation,
) -> Bool {
  @counterexamples.size == rules.conditions.size
    and (not @is_ever_permitted or any attempt: Attempt {
      is_below(attempt.state.sizes, bounds)
        and attempt.state.allows(rules, operation, attempt.arguments)
    })
    and (every at, found in @counterexamples {
      if found is some(example) {
        is_about(example, rules, operation, at)
          and is_below(example.before.sizes, bounds)
          and rank(example.before.sizes, bounds) < tried
      }
    })
    and every attempt: Attempt {
      Attempt { state, arguments } = attempt
      if is_below(state.sizes, bounds)
          and rank(state.sizes, bounds) < tried
          and state.allows(rules, operation, arguments) {
        @is_ever_permitted and every at, condition in rules.conditions {
          state.keeps(condition, operation, arguments)
            or (@counterexamples[at] is some(example)
              and rank(example.before.sizes, bounds) <= rank(state.sizes, bounds))
        }
      }
    }
}

proof fn one_more_size(
  earlier: Progress,
  progress: Progress,
  sizes: [Size],
  bounds: [Size],
  rules: Rules,
  operation: Operation,
) {
  require is_below(sizes, bounds), earlier.covers(rank(sizes, bounds), bounds, rules, operation)
  require progress.adds_to(earlier, sizes, rules, operation)
  require every attempt: Attempt {
    if can_run(attempt, sizes, rules, operation) {
      progress.accounts_for(attempt.state, attempt.arguments, rules, operation)
    }
  }

  claim progress.covers(rank(sizes, bounds) + 1, bounds, rules, operation)

  prove every attempt: Attempt {
    if is_below(attempt.state.sizes, bounds)
        and rank(attempt.state.sizes, bounds) == rank(sizes, bounds) {
      attempt.state.sizes == sizes
    }
  } by {
    tuples.ranks_differ(attempt.state.sizes, sizes, bounds)
  }
}

// Any attempt can be renamed into one that the search looked at, and that's a setting of its
// circuit.
proof fn nothing_was_skipped(
  attempt: Attempt,
  progress: Progress,
  circuit: Circuit,
  world: OpenWorld,
  argument_lists: [Row],
  rules: Rules,
  operation: Operation,
) {
  sizes = attempt.state.sizes
  inputs = possible_facts(rules.relations, sizes)

  require is_well_kinded(rules), operation_fits(operation, rules.relations)
  require attempt.state.allows(rules, operation, attempt.arguments)
  require circuit.input_count == inputs.size
  require every state: State, setting: Setting {
    if state.sizes == sizes and state.is_possible(rules) and inputs_match(inputs, state, setting) {
      world.shows(state, setting)
    }
  }

  require renamings.has_all_lowest(argument_lists, operation.parameters, sizes)
  require every state: State, setting: Setting {
    if circuit.agrees(setting) and world.shows(state, setting) {
      every each in argument_lists {
        if is_searched(state, each, world, rules, operation) {
          progress.accounts_for(state, each, rules, operation)
        }
      }
    }
  }

  claim progress.accounts_for(attempt.state, attempt.arguments, rules, operation)

  lowest = with_lowest_arguments(attempt, 0, rules, operation)
  prove argument_lists.has(Arguments { values: lowest.arguments }.values)
  some_renaming_is_largest(lowest, facts_of(world.tables), rules, operation)
  prove every state: State {
    if state.sizes == sizes and is_searched(state, lowest.arguments, world, rules, operation) {
      progress.accounts_for(state, lowest.arguments, rules, operation)
    }
  } by {
    setting = circuit.settled(inputs.map(fact => state.has(fact)))
    prove inputs_match(inputs, state, setting)
    prove world.shows(state, setting)
  }
}
