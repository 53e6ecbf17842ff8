// Looks for a valid world that an operation makes invalid, among all worlds up to a size.
part proofs/search

import ./circuit { Circuit }
import ./clauses { Setting, opposite }
import ./counterexample { Counterexample, replay }
import ./grounding { OpenWorld, inputs_match, possible_facts, unknown_world }
import ./kinds { is_well_kinded, operation_fits }
import ./meaning { Attempt, State }
import ./renamings {
  Arguments, distinct_arguments, facts_of, in_standard_order, is_largest, some_renaming_is_largest,
  with_lowest_arguments,
}
import ./rules { Operation, Rules }
import ./tuples { is_below, is_within, rank }
import ./world { Individual, Row }

// Only `check` makes one, so the size that it states is the size that was searched.
pub type Finding {
  pub readonly rules: Rules,
  pub readonly operation: Operation,
  // The most individuals of each kind that were tried.
  pub readonly limits: List<Size>,
  // Whether any valid world meets the prerequisites. If none does, nothing was put to the test.
  pub readonly is_ever_permitted: Bool,
  // For each condition, a counterexample with as few people as any, if there is one.
  pub readonly counterexamples: List<Counterexample?>,
}
  claim @counterexamples.size == @rules.conditions.size
  // A clean result is true: no world within the limits lets the operation break that condition.
  claim every attempt: Attempt {
    if is_in_scope(attempt, @rules, @operation, @limits) {
      every at, condition in @rules.conditions {
        @counterexamples[at] is not none
          or attempt.state.keeps(condition, @operation, attempt.arguments)
      }
    }
  }
  // It's only called tested if some such world permits it, and only untested if none does.
  claim @is_ever_permitted
    == any attempt: Attempt { is_in_scope(attempt, @rules, @operation, @limits) }
  // A counterexample is of these rules and this operation, and is kept in its own condition's
  // place.
  claim every at, found in @counterexamples {
    if found is some(example) {
      is_about(example, @rules, @operation, at) and is_within(example.before.sizes, @limits)
    }
  }
  // No world that breaks the same condition has fewer people, or as many and fewer of the next
  // kind.
  claim every attempt: Attempt {
    if is_in_scope(attempt, @rules, @operation, @limits) {
      every at, condition in @rules.conditions {
        if @counterexamples[at] is some(example)
            and tuples.precedes(attempt.state.sizes, example.before.sizes) {
          attempt.state.keeps(condition, @operation, attempt.arguments)
        }
      }
    }
  }

pub fn Finding.is_clean(self) -> Bool {
  @is_ever_permitted and @counterexamples.all(found => found is none)
}

// Whether this is a valid world within the limits, with arguments that meet the prerequisites.
pub spec fn is_in_scope(
  attempt: Attempt,
  rules: Rules,
  operation: Operation,
  limits: [Size],
) -> Bool {
  is_within(attempt.state.sizes, limits)
    and attempt.state.allows(rules, operation, attempt.arguments)
}

pub spec fn is_about(
  example: Counterexample,
  rules: Rules,
  operation: Operation,
  condition: Int,
) -> Bool {
  example.rules == rules and example.operation == operation and example.broken_at == condition
}

// What has been found so far.
data Progress { is_ever_permitted: Bool, counterexamples: List<Counterexample?> }

pub fn check(rules: Rules, operation: Operation, limits: [Size]) -> Finding {
  proved require is_well_kinded(rules), operation_fits(operation, rules.relations)
  claim result.rules == rules and result.operation == operation and result.limits == limits

  var progress = Progress {
    is_ever_permitted: false,
    counterexamples: rules.conditions.map(_ => none),
  }

  // A condition can break in a small world and hold in every larger one, so no size is left out.
  bounds: List<Size> = limits.map(limit => limit + 1)
  spec var tried = 0
  for sizes in tuples.below(bounds) {
    invariant _rest.bounds == bounds and _rest.position() == tried
    invariant progress.covers(tried, bounds, rules, operation)

    spec earlier = progress
    check_size(rules, operation, sizes, edit progress)
    proof one_more_size(earlier, progress, sizes, bounds, rules, operation)
    spec tried += 1
    if progress.is_ever_permitted and progress.counterexamples.all(found => found is not none) {
      break
    }
  }

  prove progress.covers(tried, bounds, rules, operation)
  prove every attempt: Attempt {
    is_within(attempt.state.sizes, limits) == is_below(attempt.state.sizes, bounds)
  }

  prove every found in progress.counterexamples {
    if found is some(example) { is_within(example.before.sizes, limits) }
  }

  Progress { is_ever_permitted, counterexamples } = take progress
  Finding { rules, operation, limits, is_ever_permitted, counterexamples }
}

fn check_size(rules: Rules, operation: Operation, sizes: [Size], edit progress: Progress) {
  proved require is_well_kinded(rules), operation_fits(operation, rules.relations)
  proved require progress.counterexamples.size == rules.conditions.size
  claim progress.adds_to(old progress, sizes, rules, operation)
  claim every attempt: Attempt {
    if attempt.state.sizes == sizes and attempt.state.allows(rules, operation, attempt.arguments) {
      progress.accounts_for(attempt.state, attempt.arguments, rules, operation)
    }
  }

  var (circuit, before) = unknown_world(rules, sizes)
  spec start = before
  held = before.ground_each(edit circuit, rules.conditions.map(condition => condition.formula), [])
  valid = circuit.all_of(held)
  spec grounded = circuit

  argument_lists = distinct_arguments(operation.parameters, sizes)
  for done, arguments in argument_lists {
    invariant circuit.extends(grounded) and before.extends(start, circuit)
    invariant progress.adds_to(old progress, sizes, rules, operation)

    // Gates are only ever added, so what the solver ruled out for earlier arguments stays ruled
    // out.
    invariant every state: State, setting: Setting {
      if circuit.agrees(setting) and start.shows(state, setting) {
        every each in argument_lists[..done] {
          if is_searched(state, each, start, rules, operation) {
            progress.accounts_for(state, each, rules, operation)
          }
        }
      }
    }

    permitted = before.ground_all(edit circuit, operation.prerequisites, arguments)
    ordered = in_standard_order(edit circuit, rules, before, operation.parameters, arguments)
    prove every state: State, setting: Setting {
      if circuit.agrees(setting)
          and start.shows(state, setting)
          and is_searched(state, arguments, start, rules, operation) {
        setting.is_true(valid) and setting.is_true(permitted) and setting.is_true(ordered)
      }
    }

    if not progress.is_ever_permitted {
      can_start = circuit.all_of([valid, permitted, ordered])
      rows = circuit.satisfy(can_start) else continue
      world = before.with_inputs(rows)
      if not world.allows(rules, operation, arguments) {
        panic("the search found a start that doesn't replay")
      }

      prove can_run(Attempt { state: world.state(), arguments }, sizes, rules, operation)
      progress.is_ever_permitted = true
    }

    var after = before.updated(edit circuit, operation, arguments)
    spec first_after = after
    spec updated = circuit
    spec earlier = progress
    for at, condition in rules.conditions {
      invariant circuit.extends(updated) and after.extends(first_after, circuit)
      invariant progress.adds_to(earlier, sizes, rules, operation)
      invariant every state: State, setting: Setting {
        if circuit.agrees(setting)
            and start.shows(state, setting)
            and is_searched(state, arguments, start, rules, operation) {
          every i in 0..at {
            progress.counterexamples[i] is not none
              or state.keeps(rules.conditions[i], operation, arguments)
          }
        }
      }

      if progress.counterexamples[at] is not none { continue }

      kept = after.ground(edit circuit, condition.formula, [])
      prove every state: State, setting: Setting {
        if circuit.agrees(setting) and start.shows(state, setting) {
          setting.is_true(kept) == state.keeps(condition, operation, arguments)
        }
      }

      if kept == held[at] { continue }  // The operation touches no row that the condition reads.

      breaks = circuit.all_of([valid, permitted, opposite(kept)])
      goal = circuit.all_of([breaks, ordered])
      rows = circuit.satisfy(goal) else continue
      world = before.with_inputs(circuit.shrink(breaks, rows))
      progress.counterexamples[at] = replay(rules, operation, arguments, at, world)
        else panic("the search found a counterexample that doesn't replay")
    }
  }

  prove every attempt: Attempt {
    if attempt.state.sizes == sizes and attempt.state.allows(rules, operation, attempt.arguments) {
      progress.accounts_for(attempt.state, attempt.arguments, rules, operation)
    }
  } by {
    nothing_was_skipped(attempt, progress, circuit, start, argument_lists, rules, operation)
  }
}
