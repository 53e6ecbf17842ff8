part of search

spec fn people_in(sizes: [Size]) -> Int { sizes.get(person) else 0 }

spec fn Task.includes(self, attempt: Attempt) -> Bool {
  is_in_scope(attempt, @rules, @operation, @limits)
}

// Whether the space is of these rules and this operation, and is within the limits.
spec fn Task.fits(self, space: Space) -> Bool {
  space.rules == @rules and space.operation == @operation and is_within(space.most, @limits)
}

// Whether all that has been found is of these rules and this operation, is within the limits, has
// at most this many people, and isn't skipped.
spec fn Progress.is_true_of(self, task: Task, people: Int) -> Bool {
  task.obligations == obligations_of(task.rules, task.operation)
    and @counterexamples.size == task.obligations.size
    and (not @is_ever_permitted or any attempt: Attempt { task.includes(attempt) })
    and (not @ever_changes_a_row
      or (@is_ever_permitted and can_change(task.operation, task.rules, task.limits)))
    and (every at, obligation in task.obligations {
      if task.skipped.has(obligation.statement.name) { @counterexamples[at] is none }
    })
    and every at, found in @counterexamples {
      is_right_for(found, task.rules, task.operation, at, task.limits)
        and (found is not some(example) or people_in(example.before.sizes) <= people)
    }
}

// Whether this has all that was found earlier, or something smaller in its place.
spec fn Progress.adds_to(self, earlier: Progress) -> Bool {
  @counterexamples.size == earlier.counterexamples.size
    and (@is_ever_permitted or not earlier.is_ever_permitted)
    and (@ever_changes_a_row or not earlier.ever_changes_a_row)
    and every at, found in @counterexamples { is_no_worse(found, earlier.counterexamples[at]) }
}

// Whether making the attempt would show nothing new, and nothing smaller.
spec fn Progress.accounts_for(self, attempt: Attempt, task: Task) -> Bool {
  Attempt { state, arguments } = attempt
  @is_ever_permitted
    and (@ever_changes_a_row or not state.is_changed_by(task.operation, arguments))
    and @counterexamples.size == task.obligations.size
    and every at, obligation in task.obligations {
      task.skipped.has(obligation.statement.name)
        or is_as_small(@counterexamples[at], state.sizes)
        or state.keeps(obligation, task.operation, arguments)
    }
}

// Whether this accounts for every world within the limits that has fewer people than that.
spec fn Progress.covers(self, people: Int, task: Task) -> Bool {
  every attempt: Attempt {
    if task.includes(attempt) and people_in(attempt.state.sizes) < people {
      @accounts_for(attempt, task)
    }
  }
}

// Any attempt can be renamed into one that was searched, whose arguments begin as some list does.
proof fn nothing_was_skipped(
  attempt: Attempt,
  progress: Progress,
  task: Task,
  space: Space,
  argument_lists: [Row],
  listed: Size,
) {
  parameters = task.operation.parameters

  require is_well_kinded(task.rules), operation_fits(task.operation, task.rules.relations)
  require task.obligations == obligations_of(task.rules, task.operation)
  require task.fits(space), space.has(attempt)
  require has_all_lowest(argument_lists, parameters, space.most, listed)
  require every each: Attempt {
    if space.searches(each) and argument_lists.has(each.arguments[..listed]) {
      progress.accounts_for(each, task)
    }
  }

  claim progress.accounts_for(attempt, task)

  some_renaming_is_searched(space, attempt)
}

// One finding's counterexample is among the worlds that the other searched.
proof fn a_fault_carries_over(one: Finding, at: Size, other: Finding, other_at: Size) {
  require ask_the_same(one, at, other, other_at)
  claim if one.counterexamples[at] is some(example) {
    is_as_small(other.counterexamples[other_at], example.before.sizes)
  }

  if one.counterexamples[at] is some(example) {
    (state, arguments) = (example.before.state(), example.arguments)
    prove is_in_scope(Attempt { state, arguments }, other.rules, other.operation, other.limits)
  }
}
