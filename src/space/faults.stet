// Finds what an operation's runs break, and the smallest world in which they do.
part of space

// Gives each obligation that isn't skipped a smaller counterexample, if the runs have one.
pub fn Space.find_faults(
  edit self,
  runs: Runs,
  take after: OpenWorld,
  obligations: [Obligation],
  skipped: [Text],
  edit best: List<Counterexample?>,
) {
  proved require @shows(runs), @leads_to(runs, after)
  proved require obligations == obligations_of(@rules, @operation), best.size == obligations.size
  claim @extends(old self) and best.size == obligations.size
  claim every at, obligation in obligations {
    if skipped.has(obligation.statement.name) {
      identical(best[at], (old best)[at])
    } else {
      @improves_on(best[at], (old best)[at], at) and @has_no_smaller(best[at], obligation, runs)
    }
  }

  for at, obligation in obligations {
    invariant @extends(old self) and @leads_to(runs, after) and best.size == obligations.size
    invariant every i, each in obligations {
      if i >= at or skipped.has(each.statement.name) {
        identical(best[i], (old best)[i])
      } else {
        (old self).improves_on(best[i], (old best)[i], i)
          and (old self).has_no_smaller(best[i], each, runs)
      }
    }

    if skipped.has(obligation.statement.name) { continue }
    @find_fault(runs, edit after, at, obligation, edit best[at])
  }

  @before.keep_chains_from(after)
}

// The same, for the obligation at this position.
fn Space.find_fault(
  edit self,
  runs: Runs,
  edit after: OpenWorld,
  at: Size,
  obligation: Obligation,
  edit best: Counterexample?,
) {
  proved require @shows(runs), @leads_to(runs, after)
  claim @extends(old self) and @leads_to(runs, after)
  claim @improves_on(best, old best, at) and @has_no_smaller(best, obligation, runs)

  // There's no need to build the formula's circuit if it's already broken with fewer people.
  if would_improve(best, edit @circuit, @before) != low {
    visible = visible_to(obligation, runs.arguments)
    kept = after.ground(edit @circuit, obligation.statement.formula, visible)
    prove every attempt: Attempt, setting: Setting {
      if @encodes(attempt, @circuit, setting) and begins_with(attempt.arguments, runs.first_few) {
        setting.is_true(kept) == attempt.state.keeps(obligation, @operation, attempt.arguments)
      }
    } by {
      prove values_of(visible, setting) == values_for(obligation, attempt.arguments)
    }

    // A condition held before, so it's kept if the operation touches no row that it reads.
    if @held.get(at) != kept {
      breaks = @circuit.all_of([runs.allowed, opposite(kept)])
      goal = Goal { arguments: runs.arguments, obligation: at, breaks, ordered: runs.ordered }
      improve(edit best, edit @circuit, @before, goal, @rules, @operation)
    }
  }

  prove every attempt: Attempt {
    if @tries(attempt, runs) {
      is_as_small(best, attempt.state.sizes)
        or attempt.state.keeps(obligation, @operation, attempt.arguments)
    }
  } by {
    setting = @setting_for(attempt, @circuit)
    prove @encodes(attempt, @circuit, setting)
  }
}

// `breaks` is high where the operation can run on these arguments and break the obligation at this
// position, and `ordered` is high unless the world is a renaming that's skipped.
data Goal { arguments: [Term], obligation: Size, breaks: Wire, ordered: Wire }

// Replaces the best counterexample by one in a smaller world, for as long as the goal has one.
fn improve(
  edit best: Counterexample?,
  edit circuit: Circuit,
  before: OpenWorld,
  goal: Goal,
  rules: Rules,
  operation: Operation,
) {
  spec most = before.population.most
  claim identical(best, old best) or is_right_for(best, rules, operation, goal.obligation, most)
  claim circuit.extends(old circuit) and is_no_worse(best, old best)
  claim every state: State, setting: Setting {
    if circuit.agrees(setting)
        and before.shows(state, setting)
        and setting.is_true(goal.breaks)
        and setting.is_true(goal.ordered) {
      is_as_small(best, state.sizes)
    }
  }

  loop {
    invariant circuit.extends(old circuit) and is_no_worse(best, old best)

    is_better = would_improve(best, edit circuit, before)
    wanted = circuit.all_of([goal.breaks, goal.ordered, is_better])
    inputs = circuit.satisfy(wanted) else return
    fewest_inputs = circuit.shrink(goal.breaks, inputs)
    world = before.with_inputs(fewest_inputs)
    arguments = values_with(goal.arguments, fewest_inputs)
    if best is some(example) and world.sizes >= example.before.sizes {
      panic("the search found a counterexample that's no smaller")
    }

    best = replay(rules, operation, arguments, goal.obligation, world)
      else panic("the search found a counterexample that doesn't replay")
  }
}

// Returns a wire that's high in the worlds that are smaller than the best counterexample's.
fn would_improve(best: Counterexample?, edit circuit: Circuit, before: OpenWorld) -> Wire {
  claim circuit.extends(old circuit)
  claim every state: State, setting: Setting {
    if circuit.agrees(setting) and before.shows(state, setting) {
      setting.is_true(result) == not is_as_small(best, state.sizes)
    }
  }

  example = best else return high
  before.population.is_smaller(edit circuit, example.before.sizes)
}
