// Looks for a valid world in which an operation breaks a condition or a promise, among all worlds
// up to a size.
part proofs/search

import ./arguments {
  Arguments, are_lowest, are_lowest_that_exist, distinct_arguments, has_all_lowest, inputs_are,
  step_count, step_values, unknown_arguments, with_lowest_arguments,
}
import ./circuit { Circuit, Wire, all_high, high, low }
import ./clauses { Setting, opposite }
import ./counterexample { Counterexample, replay }
import ./grounding { OpenWorld, inputs_match, possible_facts, unknown_world }
import ./kinds { is_well_kinded, operation_fits }
import ./meaning { Attempt, Fact, State, bounds_for, obligations_of, values_for }
import ./renamings { facts_of, in_standard_order, is_largest, some_renaming_is_largest }
import ./population { Sizes, has_room_for, members_match, optional_members }
import ./rules { Obligation, Operation, Rules, Variable, person }
import ./terms { Term, values_of, values_with, with_known }
import ./tuples { is_below, is_within, one_comes_first, precedes }
import ./world { Individual, Row, visible_to }

// The ways in which this many parameters can coincide are searched in turn, which is quickest while
// they're few. They multiply with each further parameter, so the solver chooses the other
// arguments.
const max_listed_parameters = 3

// Only `check` makes one, so the size that it states is the size that was searched.
pub type Finding {
  pub readonly rules: Rules,
  pub readonly operation: Operation,
  // The most individuals of each kind that were tried.
  pub readonly limits: List<Size>,
  // The names of the obligations that weren't checked. A valid world still meets every condition.
  pub readonly skipped: List<Text>,
  // Whether any valid world meets the prerequisites. If none does, nothing was put to the test.
  pub readonly is_ever_permitted: Bool,
  // Whether it changes a row in any such world. If it doesn't, no condition could have broken.
  pub readonly ever_changes_a_row: Bool,
  // For each obligation, a counterexample with as few people as any, if there is one and it isn't
  // skipped.
  pub readonly counterexamples: List<Counterexample?>,
}
  claim @counterexamples.size == obligations_of(@rules, @operation).size
  // A clean result is true: no world within the limits lets the operation break that obligation.
  claim every attempt: Attempt {
    if is_in_scope(attempt, @rules, @operation, @limits) {
      every at, obligation in obligations_of(@rules, @operation) {
        @skipped.has(obligation.statement.name)
          or @counterexamples[at] is not none
          or attempt.state.keeps(obligation, @operation, attempt.arguments)
      }
    }
  }
  // What's skipped is never reported as broken.
  claim every found in @counterexamples {
    if found is some(example) { not @skipped.has(example.broken.statement.name) }
  }
  // It's said to be able to run just if some such world permits it.
  claim @is_ever_permitted
    == any attempt: Attempt { is_in_scope(attempt, @rules, @operation, @limits) }
  // Likewise, it's said to change a row just if it does in some such world. But the search stops
  // looking for one once everything is broken or skipped.
  claim @ever_changes_a_row == can_change(@operation, @rules, @limits)
    or (not @ever_changes_a_row
      and are_all_broken(@counterexamples, @rules.obligations(@operation), @skipped))
  // Only a promise can break without a changed row.
  claim every at, found in @counterexamples {
    found is none or @ever_changes_a_row or at >= @rules.conditions.size
  }
  // A counterexample is of these rules and this operation, and is kept in its own obligation's
  // place.
  claim every at, found in @counterexamples {
    if found is some(example) {
      is_about(example, @rules, @operation, at) and is_within(example.before.sizes, @limits)
    }
  }
  // No world that breaks the same obligation has fewer people, or as many and fewer of the next
  // kind.
  claim every attempt: Attempt {
    if is_in_scope(attempt, @rules, @operation, @limits) {
      every at, obligation in obligations_of(@rules, @operation) {
        if @counterexamples[at] is some(example)
            and precedes(attempt.state.sizes, example.before.sizes) {
          attempt.state.keeps(obligation, @operation, attempt.arguments)
        }
      }
    }
  }

pub fn Finding.is_broken(self) -> Bool { @counterexamples.any(found => found is not none) }

pub fn Finding.is_clean(self) -> Bool {
  @ever_changes_a_row and @counterexamples.all(found => found is none)
}

// For each obligation, whether it was checked and didn't break.
pub fn Finding.kept(self) -> List<Bool> {
  spec all = obligations_of(@rules, @operation)
  claim result.size == all.size
  claim every at, is_kept in result {
    is_kept == (@counterexamples[at] is none and not @skipped.has(all[at].statement.name))
  }

  // Nothing is counted as kept that some run within the limits breaks.
  claim every attempt: Attempt {
    if is_in_scope(attempt, @rules, @operation, @limits) {
      every at, is_kept in result {
        if is_kept { attempt.state.keeps(all[at], @operation, attempt.arguments) }
      }
    }
  }

  obligations = @rules.obligations(@operation)
  List.filled_by(obligations.size, at => {
    @counterexamples[at] is none and not @skipped.has(obligations[at].statement.name)
  })
}

// Whether both checked the same obligation, under limits and rules that differ only in their
// promises. They may have skipped different ones.
pub spec fn ask_the_same(one: Finding, at: Size, other: Finding, other_at: Size) -> Bool {
  one.limits == other.limits
    and one.rules.relations == other.rules.relations
    and one.rules.conditions == other.rules.conditions
    and one.operation.parameters == other.operation.parameters
    and one.operation.prerequisites == other.operation.prerequisites
    and one.operation.changes == other.operation.changes
    and obligations_of(one.rules, one.operation).get(at) is some(obligation)
    and obligations_of(other.rules, other.operation).get(other_at) == obligation
    and not one.skipped.has(obligation.statement.name)
    and not other.skipped.has(obligation.statement.name)
}

// Adding a promise doesn't change which conditions or other promises break, or at what size. Nor
// does skipping a condition or a promise.
pub proof fn obligations_break_independently(
  one: Finding,
  at: Size,
  other: Finding,
  other_at: Size,
) {
  require ask_the_same(one, at, other, other_at)
  claim (one.counterexamples[at] is none) == (other.counterexamples[other_at] is none)
  claim if one.counterexamples[at] is some(example)
      and other.counterexamples[other_at] is some(other_example) {
    example.before.sizes == other_example.before.sizes
  }

  a_fault_carries_over(one, at, other, other_at)
  a_fault_carries_over(other, other_at, one, at)
  if one.counterexamples[at] is some(example)
      and other.counterexamples[other_at] is some(other_example) {
    one_comes_first(example.before.sizes, other_example.before.sizes)
  }
}

// Whether this is a valid world within the limits, with arguments that meet the prerequisites.
pub spec fn is_in_scope(
  attempt: Attempt,
  rules: Rules,
  operation: Operation,
  limits: [Size],
) -> Bool {
  is_within(attempt.state.sizes, limits)
    and attempt.state.allows(rules, operation, attempt.arguments)
}

// Whether the operation changes a row in some valid world within the limits that permits it.
pub spec fn can_change(operation: Operation, rules: Rules, limits: [Size]) -> Bool {
  any attempt: Attempt {
    is_in_scope(attempt, rules, operation, limits)
      and attempt.state.is_changed_by(operation, attempt.arguments)
  }
}

pub spec fn is_about(example: Counterexample, rules: Rules, operation: Operation, at: Int) -> Bool {
  example.rules == rules
    and example.operation == operation
    and obligations_of(rules, operation).get(at) == example.broken
}

// Whether some obligation is broken, and so is every one that isn't skipped.
fn are_all_broken(
  counterexamples: [Counterexample?],
  obligations: [Obligation],
  skipped: [Text],
) -> Bool {
  counterexamples.any(found => found is not none) and every at, obligation in obligations {
    skipped.has(obligation.statement.name) or counterexamples[at] is not none
  }
}

// What has been found so far, and the names of what isn't looked for.
data Progress {
  skipped: List<Text>,
  is_ever_permitted: Bool,
  ever_changes_a_row: Bool,
  counterexamples: List<Counterexample?>,
}

pub fn check(rules: Rules, operation: Operation, limits: [Size], skipped: [Text] = []) -> Finding {
  proved require is_well_kinded(rules),
    operation_fits(operation, rules.relations),
    has_room_for(limits)
  claim result.rules == rules and result.operation == operation and result.limits == limits
  claim result.skipped == skipped

  obligations = rules.obligations(operation)
  var progress = Progress {
    skipped,
    is_ever_permitted: false,
    ever_changes_a_row: false,
    counterexamples: obligations.map(_ => none),
  }

  // A condition can break in a small world and hold in every larger one, so no size is left out.
  // Each number of people gets one search, which covers every number of the other kinds.
  var fewest = List<Size>.filled(limits.size, 0), most: List<Size> = copy limits
  most[person] = 0
  for people in 0..limits[person] + 1 {
    invariant is_within(fewest, most) and is_within(most, limits) and most[person] <= people

    // Every search spans the whole range of each other kind.
    invariant every kind in 1..limits.size { fewest[kind] == 0 and most[kind] == limits[kind] }
    invariant progress.is_true_of(most, rules, operation) and progress.skipped == skipped
    invariant progress.covers(people, limits, rules, operation)

    fewest[person] = people
    most[person] = people
    check_sizes(rules, operation, fewest, most, edit progress)
    prove progress.covers(people + 1, limits, rules, operation)
    if are_all_broken(progress.counterexamples, obligations, skipped) { break }
  }

  Progress { is_ever_permitted, ever_changes_a_row, counterexamples, .. } = take progress
  Finding {
    rules,
    operation,
    limits,
    skipped,
    is_ever_permitted,
    ever_changes_a_row,
    counterexamples,
  }
}

// Searches every world that has between the fewest and the most individuals of each kind.
fn check_sizes(
  rules: Rules,
  operation: Operation,
  fewest: [Size],
  most: [Size],
  edit progress: Progress,
) {
  proved require is_well_kinded(rules), operation_fits(operation, rules.relations)
  proved require is_within(fewest, most), progress.is_true_of(most, rules, operation)
  claim progress.is_true_of(most, rules, operation) and progress.adds_to(old progress)
  claim every attempt: Attempt {
    if is_within(fewest, attempt.state.sizes) and is_in_scope(attempt, rules, operation, most) {
      progress.accounts_for(attempt.state, attempt.arguments, rules, operation)
    }
  }

  parameters = operation.parameters
  if parameters.any(parameter => most[parameter.kind] == 0) { return }

  var (circuit, before) = unknown_world(rules, fewest, most)
  open = unknown_arguments(edit circuit, parameters, most)
  spec start = before
  held = before.ground_each(edit circuit, rules.conditions.map(condition => condition.formula), [])
  is_possible = before.is_possible(edit circuit, rules)
  all_held = circuit.all_of(held)
  spec grounded = circuit

  obligations = rules.obligations(operation)
  listed = min(parameters.size, max_listed_parameters)
  argument_lists = distinct_arguments(parameters, most, listed)
  for done, first_few in argument_lists {
    invariant circuit.extends(grounded) and before.extends(start, circuit)

    // Gates are only ever added, so what the solver ruled out for earlier arguments stays ruled
    // out.
    invariant every attempt: Attempt, setting: Setting {
      if is_within(fewest, attempt.state.sizes)
          and circuit.agrees(setting)
          and is_shown(attempt, start, open, setting)
          and is_searched(attempt, start, rules, operation)
          and argument_lists[..done].has(attempt.arguments[..listed]) {
        progress.accounts_for(attempt.state, attempt.arguments, rules, operation)
      }
    }

    arguments = with_known([], first_few) + open[listed..]
    prove every attempt: Attempt, setting: Setting {
      if is_shown(attempt, start, open, setting) and attempt.arguments[..listed] == first_few {
        is_shown(attempt, start, arguments, setting)
      }
    } by {
      prove values_of(with_known([], first_few), setting) == first_few
    }

    all_exist = are_lowest_that_exist(edit circuit, before.population, parameters, arguments)
    permitted = before.ground_all(edit circuit, operation.prerequisites, arguments)
    allowed = circuit.all_of([is_possible, all_held, all_exist, permitted])
    ordered = in_standard_order(edit circuit, rules, before, parameters, arguments)
    prove every attempt: Attempt, setting: Setting {
      if circuit.agrees(setting)
          and is_shown(attempt, start, arguments, setting)
          and is_searched(attempt, start, rules, operation) {
        setting.is_true(allowed) and setting.is_true(ordered)
      }
    }

    if not progress.is_ever_permitted {
      can_start = circuit.all_of([allowed, ordered])
      inputs = circuit.satisfy(can_start) else continue
      world = before.with_inputs(inputs)
      if not world.allows(rules, operation, values_with(arguments, inputs)) {
        panic("the search found a start that doesn't replay")
      }

      progress.is_ever_permitted = true
    }

    var after = before.updated(edit circuit, operation, arguments)
    if not progress.ever_changes_a_row {
      // In the circuit itself, these gates could reorder those of a later search, and so affect
      // which counterexample is shown.
      var trial = copy circuit
      if find_change(edit trial, before, after, [allowed, ordered]) is some(inputs) {
        (world, values) = (before.with_inputs(inputs), values_with(arguments, inputs))
        if not (world.allows(rules, operation, values) and world.is_changed_by(operation, values)) {
          panic("the search found a change that doesn't replay")
        }

        progress.ever_changes_a_row = true
      }

      prove every attempt: Attempt {
        if is_within(fewest, attempt.state.sizes)
            and is_within(attempt.state.sizes, most)
            and is_searched(attempt, start, rules, operation)
            and attempt.arguments[..listed] == first_few {
          progress.ever_changes_a_row
            or not attempt.state.is_changed_by(operation, attempt.arguments)
        }
      } by {
        setting = setting_for(attempt, trial, fewest, most, rules, parameters)
        prove is_below(Arguments { values: attempt.arguments }.values, bounds_for(parameters, most))
        prove is_shown(attempt, start, open, setting)
        prove is_shown(attempt, start, arguments, setting)
        prove before.shows(attempt.state, setting)
          and after.shows_since(
            attempt.state,
            attempt.state.updated(operation, attempt.arguments),
            setting,
          )
      }
    }

    spec first_after = after
    spec updated = circuit
    spec earlier = progress
    for at, obligation in obligations {
      invariant circuit.extends(updated) and after.extends(first_after, circuit)
      invariant progress.is_true_of(most, rules, operation) and progress.adds_to(earlier)
      invariant every attempt: Attempt, setting: Setting {
        if circuit.agrees(setting)
            and is_shown(attempt, start, arguments, setting)
            and is_searched(attempt, start, rules, operation) {
          every i in 0..at {
            progress.skipped.has(obligations[i].statement.name)
              or is_as_small(progress.counterexamples[i], attempt.state.sizes)
              or attempt.state.keeps(obligations[i], operation, attempt.arguments)
          }
        }
      }

      if progress.skipped.has(obligation.statement.name) { continue }

      // There's no need to build the formula's circuit if it's already broken with fewer people.
      if would_improve(progress.counterexamples[at], edit circuit, before) == low { continue }

      visible = visible_to(obligation, arguments)
      kept = after.ground(edit circuit, obligation.statement.formula, visible)
      prove every attempt: Attempt, setting: Setting {
        if circuit.agrees(setting) and is_shown(attempt, start, arguments, setting) {
          setting.is_true(kept) == attempt.state.keeps(obligation, operation, attempt.arguments)
        }
      } by {
        prove values_of(visible, setting) == values_for(obligation, attempt.arguments)
      }

      // A condition held before, so it's kept if the operation touches no row that it reads.
      if at < held.size and kept == held[at] { continue }

      breaks = circuit.all_of([allowed, opposite(kept)])
      goal = Goal { arguments, obligation: at, breaks, ordered }
      improve(edit progress.counterexamples[at], edit circuit, before, goal, rules, operation)
    }
  }

  prove every attempt: Attempt {
    if is_within(fewest, attempt.state.sizes) and is_in_scope(attempt, rules, operation, most) {
      progress.accounts_for(attempt.state, attempt.arguments, rules, operation)
    }
  } by {
    nothing_was_skipped(
      attempt, progress, circuit, start, open, fewest, argument_lists, listed, rules, operation,
    )
  }
}

// Returns inputs with which the required wires are high, and some row differs before and after.
fn find_change(
  edit circuit: Circuit,
  before: OpenWorld,
  after: OpenWorld,
  required: [Wire],
) -> Set<Wire>? {
  claim circuit.extends(old circuit)
  claim every state: State, changed: State, setting: Setting, fact: Fact {
    if result is none
        and circuit.agrees(setting)
        and before.shows(state, setting)
        and after.shows_since(state, changed, setting)
        and all_high(required, setting) {
      state.has(fact) == changed.has(fact)
    }
  }

  differs = before.differs_from(edit circuit, after)
  wanted = circuit.all_of(required + [differs])
  circuit.satisfy(wanted)
}

// `breaks` is high where the operation can run on these arguments and break the obligation at this
// position, and `ordered` is high unless the world is a renaming that's skipped.
data Goal { arguments: [Term], obligation: Size, breaks: Wire, ordered: Wire }

// Replaces the best counterexample by one in a smaller world, for as long as the goal has one.
fn improve(
  edit best: Counterexample?,
  edit circuit: Circuit,
  before: OpenWorld,
  goal: Goal,
  rules: Rules,
  operation: Operation,
) {
  spec most = before.population.most
  proved require is_right_for(best, rules, operation, goal.obligation, most)
  claim is_right_for(best, rules, operation, goal.obligation, most)
  claim circuit.extends(old circuit) and is_no_worse(best, old best)
  claim every state: State, setting: Setting {
    if circuit.agrees(setting)
        and before.shows(state, setting)
        and setting.is_true(goal.breaks)
        and setting.is_true(goal.ordered) {
      is_as_small(best, state.sizes)
    }
  }

  loop {
    invariant is_right_for(best, rules, operation, goal.obligation, most)
    invariant circuit.extends(old circuit) and is_no_worse(best, old best)

    is_better = would_improve(best, edit circuit, before)
    wanted = circuit.all_of([goal.breaks, goal.ordered, is_better])
    inputs = circuit.satisfy(wanted) else return
    fewest_inputs = circuit.shrink(goal.breaks, inputs)
    world = before.with_inputs(fewest_inputs)
    arguments = values_with(goal.arguments, fewest_inputs)
    if best is some(example) and world.sizes >= example.before.sizes {
      panic("the search found a counterexample that's no smaller")
    }

    best = replay(rules, operation, arguments, goal.obligation, world)
      else panic("the search found a counterexample that doesn't replay")
  }
}

// Returns a wire that's high in the worlds that are smaller than the best counterexample's.
fn would_improve(best: Counterexample?, edit circuit: Circuit, before: OpenWorld) -> Wire {
  claim circuit.extends(old circuit)
  claim every state: State, setting: Setting {
    if circuit.agrees(setting) and before.shows(state, setting) {
      setting.is_true(result) == not is_as_small(best, state.sizes)
    }
  }

  example = best else return high
  before.population.is_smaller(edit circuit, example.before.sizes)
}
