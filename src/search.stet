// Looks for a valid world in which an operation breaks a condition or a promise, among all worlds
// up to a size. This module keeps what has been found, and ./space puts each question to the
// solver.
part proofs/search

import ./arguments { distinct_arguments, has_all_lowest }
import ./counterexample { Counterexample, is_about, is_as_small, is_no_worse, is_right_for }
import ./kinds { is_well_kinded, operation_fits }
import ./meaning { Attempt, obligations_of }
import ./population { has_room_for }
import ./rules { KindId, Obligation, Operation, Rules, person }
import ./space { Runs, Space, some_renaming_is_searched }
import ./tuples { is_within, one_comes_first, precedes }
import ./world { Row }

// The ways in which this many parameters can coincide are searched in turn, which is quickest while
// they're few. They multiply with each further parameter, so the solver chooses the other
// arguments.
const max_listed_parameters = 3

// Only `check` makes one, so the size that it states is the size that was searched.
pub type Finding {
  pub readonly rules: Rules,
  pub readonly operation: Operation,
  // The most individuals of each kind that were tried.
  pub readonly limits: List<Size>,
  // The names of the obligations that weren't checked. A valid world still meets every condition.
  pub readonly skipped: List<Text>,
  // Whether any valid world meets the prerequisites. If none does, nothing was put to the test.
  pub readonly is_ever_permitted: Bool,
  // Whether it changes a row in any such world. If it doesn't, no condition could have broken.
  pub readonly ever_changes_a_row: Bool,
  // For each obligation, a counterexample with as few people as any, if there is one and it isn't
  // skipped.
  pub readonly counterexamples: List<Counterexample?>,
}
  claim @counterexamples.size == obligations_of(@rules, @operation).size
  // A clean result is true: no world within the limits lets the operation break that obligation.
  claim every attempt: Attempt {
    if is_in_scope(attempt, @rules, @operation, @limits) {
      every at, obligation in obligations_of(@rules, @operation) {
        @skipped.has(obligation.statement.name)
          or @counterexamples[at] is not none
          or attempt.state.keeps(obligation, @operation, attempt.arguments)
      }
    }
  }
  // What's skipped is never reported as broken.
  claim every found in @counterexamples {
    if found is some(example) { not @skipped.has(example.broken.statement.name) }
  }
  // It's said to be able to run just if some such world permits it.
  claim @is_ever_permitted
    == any attempt: Attempt { is_in_scope(attempt, @rules, @operation, @limits) }
  // Likewise, it's said to change a row just if it does in some such world. But the search stops
  // looking for one once everything is broken or skipped.
  claim @ever_changes_a_row == can_change(@operation, @rules, @limits)
    or (not @ever_changes_a_row
      and is_nothing_left_to_break(@counterexamples, @rules.obligations(@operation), @skipped))
  // Only a promise can break without a changed row.
  claim every at, found in @counterexamples {
    found is none or @ever_changes_a_row or at >= @rules.conditions.size
  }
  // A counterexample is of these rules and this operation, and is kept in its own obligation's
  // place.
  claim every at, found in @counterexamples {
    if found is some(example) {
      is_about(example, @rules, @operation, at) and is_within(example.before.sizes, @limits)
    }
  }
  // No world that breaks the same obligation has fewer people, or as many and fewer of the next
  // kind.
  claim every attempt: Attempt {
    if is_in_scope(attempt, @rules, @operation, @limits) {
      every at, obligation in obligations_of(@rules, @operation) {
        if @counterexamples[at] is some(example)
            and precedes(attempt.state.sizes, example.before.sizes) {
          attempt.state.keeps(obligation, @operation, attempt.arguments)
        }
      }
    }
  }

pub fn Finding.is_broken(self) -> Bool { @counterexamples.any(found => found is not none) }

pub fn Finding.is_clean(self) -> Bool {
  @ever_changes_a_row and @counterexamples.all(found => found is none)
}

// For each obligation, whether it was checked and didn't break.
pub fn Finding.kept(self) -> List<Bool> {
  spec all = obligations_of(@rules, @operation)
  claim result.size == all.size
  claim every at, is_kept in result {
    is_kept == (@counterexamples[at] is none and not @skipped.has(all[at].statement.name))
  }

  // Nothing is counted as kept that some run within the limits breaks.
  claim every attempt: Attempt {
    if is_in_scope(attempt, @rules, @operation, @limits) {
      every at, is_kept in result {
        if is_kept { attempt.state.keeps(all[at], @operation, attempt.arguments) }
      }
    }
  }

  obligations = @rules.obligations(@operation)
  List.filled_by(obligations.size, at => {
    @counterexamples[at] is none and not @skipped.has(obligations[at].statement.name)
  })
}

// Whether both checked the same obligation, under limits and rules that differ only in their
// promises. They may have skipped different ones.
pub spec fn ask_the_same(one: Finding, at: Size, other: Finding, other_at: Size) -> Bool {
  one.limits == other.limits
    and one.rules.relations == other.rules.relations
    and one.rules.conditions == other.rules.conditions
    and one.operation.parameters == other.operation.parameters
    and one.operation.prerequisites == other.operation.prerequisites
    and one.operation.changes == other.operation.changes
    and obligations_of(one.rules, one.operation).get(at) is some(obligation)
    and obligations_of(other.rules, other.operation).get(other_at) == obligation
    and not one.skipped.has(obligation.statement.name)
    and not other.skipped.has(obligation.statement.name)
}

// Adding a promise doesn't change which conditions or other promises break, or at what size. Nor
// does skipping a condition or a promise.
pub proof fn obligations_break_independently(
  one: Finding,
  at: Size,
  other: Finding,
  other_at: Size,
) {
  require ask_the_same(one, at, other, other_at)
  claim (one.counterexamples[at] is none) == (other.counterexamples[other_at] is none)
  claim if one.counterexamples[at] is some(example)
      and other.counterexamples[other_at] is some(other_example) {
    example.before.sizes == other_example.before.sizes
  }

  a_fault_carries_over(one, at, other, other_at)
  a_fault_carries_over(other, other_at, one, at)
  if one.counterexamples[at] is some(example)
      and other.counterexamples[other_at] is some(other_example) {
    one_comes_first(example.before.sizes, other_example.before.sizes)
  }
}

// Whether this is a valid world within the limits, with arguments that meet the prerequisites.
pub spec fn is_in_scope(
  attempt: Attempt,
  rules: Rules,
  operation: Operation,
  limits: [Size],
) -> Bool {
  is_within(attempt.state.sizes, limits)
    and attempt.state.allows(rules, operation, attempt.arguments)
}

// Whether the operation changes a row in some valid world within the limits that permits it.
pub spec fn can_change(operation: Operation, rules: Rules, limits: [Size]) -> Bool {
  any attempt: Attempt {
    is_in_scope(attempt, rules, operation, limits)
      and attempt.state.is_changed_by(operation, attempt.arguments)
  }
}

// Whether some obligation is broken, and so is every one that isn't skipped.
fn is_nothing_left_to_break(
  counterexamples: [Counterexample?],
  obligations: [Obligation],
  skipped: [Text],
) -> Bool {
  counterexamples.any(found => found is not none) and every at, obligation in obligations {
    skipped.has(obligation.statement.name) or counterexamples[at] is not none
  }
}

// What a check was asked, which stays the same throughout.
data Task {
  rules: read Rules,
  operation: read Operation,
  limits: [Size],
  obligations: [Obligation],
  skipped: [Text],
}

// Whether the worlds with this many people have no individual of the kind.
fn Task.has_none_of(self, kind: KindId, people: Size) -> Bool {
  if kind == person { people == 0 } else { @limits[kind] == 0 }
}

// What has been found so far.
data Progress {
  is_ever_permitted: Bool = false,
  ever_changes_a_row: Bool = false,
  counterexamples: List<Counterexample?>,
}

pub fn check(rules: Rules, operation: Operation, limits: [Size], skipped: [Text] = []) -> Finding {
  proved require is_well_kinded(rules),
    operation_fits(operation, rules.relations),
    has_room_for(limits)
  claim result.rules == rules and result.operation == operation and result.limits == limits
  claim result.skipped == skipped

  obligations = rules.obligations(operation)
  task = Task { rules, operation, limits, obligations, skipped }
  var progress = Progress { counterexamples: obligations.map(_ => none) }

  // A condition can break in a small world and hold in every larger one, so no size is left out.
  for people in 0..limits[person] + 1 {
    invariant progress.is_true_of(task, people - 1) and progress.covers(people, task)

    check_size(task, people, edit progress)
    prove progress.covers(people + 1, task)
    if is_nothing_left_to_break(progress.counterexamples, obligations, skipped) { break }
  }

  Progress { is_ever_permitted, ever_changes_a_row, counterexamples } = take progress
  Finding {
    rules,
    operation,
    limits,
    skipped,
    is_ever_permitted,
    ever_changes_a_row,
    counterexamples,
  }
}

// Searches every world that has this many people, with any number of each other kind.
fn check_size(task: Task, people: Size, edit progress: Progress) {
  proved require is_well_kinded(task.rules), operation_fits(task.operation, task.rules.relations)
  proved require task.limits.get(person) is some(limit) and people <= limit
  proved require progress.is_true_of(task, people)
  claim progress.is_true_of(task, people) and progress.adds_to(old progress)
  claim every attempt: Attempt {
    if task.includes(attempt) and attempt.state.sizes.get(person) == people {
      progress.accounts_for(attempt, task)
    }
  }

  parameters = task.operation.parameters
  if parameters.any(parameter => task.has_none_of(parameter.kind, people)) { return }

  var space = Space(task.rules, task.operation, people, task.limits)
  spec start = space
  listed = min(parameters.size, max_listed_parameters)
  argument_lists = distinct_arguments(parameters, space.most, listed)
  for done, first_few in argument_lists {
    invariant every attempt: Attempt {
      if start.searches(attempt) and argument_lists[..done].has(attempt.arguments[..listed]) {
        progress.accounts_for(attempt, task)
      }
    }

    runs = space.runs_from(first_few)
    check_runs(task, edit space, runs, edit progress)
  }

  prove every attempt: Attempt {
    if start.has(attempt) { progress.accounts_for(attempt, task) }
  } by {
    nothing_was_skipped(attempt, progress, task, start, argument_lists, listed)
  }
}

// Asks whether the operation can run, whether it changes a row, and what it breaks. Once either of
// the first two has been answered with yes, it isn't asked again.
fn check_runs(task: Task, edit space: Space, runs: Runs, edit progress: Progress) {
  proved require task.fits(space), space.shows(runs)
  proved require progress.is_true_of(task, people_in(space.most))
  claim space.extends(old space)
  claim progress.is_true_of(task, people_in(space.most)) and progress.adds_to(old progress)
  claim every attempt: Attempt {
    if space.tries(attempt, runs) { progress.accounts_for(attempt, task) }
  }

  if not progress.is_ever_permitted {
    if not space.can_run(runs) { return }
    progress.is_ever_permitted = true
  }

  after = space.world_after(runs)
  if not progress.ever_changes_a_row and space.changes_a_row(runs, after) {
    progress.ever_changes_a_row = true
  }

  space.find_faults(runs, after, task.obligations, task.skipped, edit progress.counterexamples)
}
