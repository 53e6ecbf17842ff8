part of space

// Whether this is an attempt of the space that's left in when renamings are skipped.
pub spec fn Space.searches(self, attempt: Attempt) -> Bool {
  Attempt { state, arguments } = attempt
  @has(attempt)
    and are_lowest(arguments, @operation.parameters)
    and is_largest(state, facts_of(@before.tables), @rules, @operation.parameters, arguments)
}

pub spec fn begins_with(arguments: [Individual], first_few: [Individual]) -> Bool {
  first_few.size <= arguments.size and arguments[..first_few.size] == first_few
}

spec fn input_count_for(rules: Rules, operation: Operation, fewest: [Size], most: [Size]) -> Int {
  optional_members(fewest, most, most.size).size
    + possible_facts(rules.relations, most).size
    + step_count(operation.parameters, most, operation.parameters.size)
}

// Whether the setting's inputs are the attempt's individuals, rows and arguments.
spec fn chooses(
  setting: Setting,
  attempt: Attempt,
  rules: Rules,
  operation: Operation,
  fewest: [Size],
  most: [Size],
) -> Bool {
  members = optional_members(fewest, most, most.size)
  facts = possible_facts(rules.relations, most)
  steps = step_values(attempt.arguments, operation.parameters, most, operation.parameters.size)
  members_match(members, attempt.state.sizes, setting)
    and inputs_match(members.size, facts, attempt.state, setting)
    and inputs_are(members.size + facts.size, steps, setting)
}

// Whether the attempt is searched, and this is the setting that the circuit has for it.
spec fn Space.encodes(self, attempt: Attempt, circuit: Circuit, setting: Setting) -> Bool {
  @searches(attempt)
    and circuit.agrees(setting)
    and chooses(setting, attempt, @rules, @operation, @fewest, @most)
}

// Every attempt has such a setting, so what the solver rules out is ruled out for every attempt.
spec fn Space.setting_for(self, attempt: Attempt, circuit: Circuit) -> Setting {
  opaque

  require circuit.input_count == @circuit.input_count
  claim circuit.agrees(result) and chooses(result, attempt, @rules, @operation, @fewest, @most)

  circuit.settled(
    optional_members(@fewest, @most, @most.size).map(member => member.exists(attempt.state.sizes))
      + possible_facts(@rules.relations, @most).map(fact => attempt.state.has(fact))
      + step_values(attempt.arguments, @operation.parameters, @most, @operation.parameters.size)
  )
}

// Whether this is the earlier space with more gates, so that its wires mean what they did.
pub spec fn Space.extends(self, earlier: Space) -> Bool {
  identical(@rules, earlier.rules)
    and identical(@operation, earlier.operation)
    and @fewest == earlier.fewest
    and @most == earlier.most
    and identical(@before.tables, earlier.before.tables)
    and @circuit.extends(earlier.circuit)
}

// Whether the wires of the runs let through every attempt that's among them.
pub spec fn Space.shows(self, runs: Runs) -> Bool {
  every attempt: Attempt, setting: Setting {
    if @encodes(attempt, @circuit, setting) and begins_with(attempt.arguments, runs.first_few) {
      values_of(runs.arguments, setting) == attempt.arguments
        and setting.is_true(runs.allowed)
        and setting.is_true(runs.ordered)
    }
  }
}

// Whether this is the world that the runs leave.
pub spec fn Space.leads_to(self, runs: Runs, after: OpenWorld) -> Bool {
  every attempt: Attempt, setting: Setting {
    if @encodes(attempt, @circuit, setting) {
      updated = attempt.state.updated(@operation, values_of(runs.arguments, setting))
      after.shows_since(attempt.state, updated, setting)
    }
  }
}

// Whether it's what was found earlier, or is in one of the space's worlds and is no larger.
pub spec fn Space.improves_on(
  self,
  found: Counterexample?,
  earlier: Counterexample?,
  at: Int,
) -> Bool {
  is_no_worse(found, earlier)
    and (identical(found, earlier) or is_right_for(found, @rules, @operation, at, @most))
}

// Whether none of the runs breaks the obligation in a smaller world, or at all if nothing was
// found.
pub spec fn Space.has_no_smaller(
  self,
  found: Counterexample?,
  obligation: Obligation,
  runs: Runs,
) -> Bool {
  every attempt: Attempt {
    if @tries(attempt, runs) {
      is_as_small(found, attempt.state.sizes)
        or attempt.state.keeps(obligation, @operation, attempt.arguments)
    }
  }
}

// Any attempt can be renamed into one that's searched, and no rule can tell the two apart.
pub proof fn some_renaming_is_searched(space: Space, attempt: Attempt) {
  (rules, operation) = (space.rules, space.operation)

  require is_well_kinded(rules), operation_fits(operation, rules.relations), space.has(attempt)

  claim any renamed: Attempt {
    space.searches(renamed) and is_matched(attempt, renamed, rules, operation)
  }

  lowest = with_lowest_arguments(attempt, 0, rules, operation)
  some_renaming_is_largest(lowest, facts_of(space.before.tables), rules, operation)
}
