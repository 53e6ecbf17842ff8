// Checks each chosen operation, prints what was found, and comes to a verdict.
import io
import ./kinds { is_well_kinded }
import ./meaning { Attempt }
import ./population { has_room_for }
import ./report
import ./rules { Operation, Rules, person }
import ./search { Finding, can_change, is_in_scope }
import ./valid_worlds { is_most_people, most_people }

// From best to worst. A run exits with the code of its worst operation.
pub table Verdict | exit_code: u8 {
  clean           | 0
  untested        | 3
  broken          | 1
}

// Whether the operation leaves some valid world within the limits breaking a condition or a
// promise that isn't skipped.
spec fn can_break(operation: Operation, rules: Rules, limits: [Size], skipped: [Text]) -> Bool {
  any attempt: Attempt {
    is_in_scope(attempt, rules, operation, limits)
      and not breaks_nothing(attempt, operation, rules, skipped)
  }
}

// This doesn't use the search's list of obligations, so nothing can be left out of that unnoticed.
spec fn breaks_nothing(
  attempt: Attempt,
  operation: Operation,
  rules: Rules,
  skipped: [Text],
) -> Bool {
  Attempt { state, arguments } = attempt
  after = state.updated(operation, arguments)
  (every condition in rules.conditions {
    skipped.has(condition.name) or after.satisfies_since(state, condition.formula, [])
  })
    and (every shared in rules.promises {
      skipped.has(shared.name) or after.satisfies_since(state, shared.formula, [])
    })
    and every own in operation.promises {
      skipped.has(own.name) or after.satisfies_since(state, own.formula, arguments)
    }
}

// What an exit code tells the reader, in terms of the rules' meaning alone.
pub spec fn is_right(
  verdict: Verdict,
  operations: [Operation],
  rules: Rules,
  limits: [Size],
  skipped: [Text],
) -> Bool {
  is_broken = any operation in operations { can_break(operation, rules, limits, skipped) }
  is_tested = every operation in operations { can_change(operation, rules, limits) }
  verdict.exit_code == if is_broken { 1 } else if is_tested { 0 } else { 3 }
}

fn verdict_of(finding: Finding) -> Verdict {
  claim (result == :broken)
    == can_break(finding.operation, finding.rules, finding.limits, finding.skipped)
  claim (result == :untested)
    == (result != :broken and not can_change(finding.operation, finding.rules, finding.limits))

  if finding.is_broken() { return :broken }
  if finding.ever_changes_a_row { :clean } else { :untested }
}

// Whether some report so far has stated the limits.
spec fn has_stated_limits() -> Bool {
  any search.check(_, _, _, _) returned finding { report.states_limits(finding) }
}

// Whether there are valid worlds, but all of them have fewer people than the limit.
spec fn is_limit_out_of_reach(rules: Rules, limits: [Size]) -> Bool {
  any most: Size {
    is_most_people(most, rules, limits) and limits.get(person) is some(limit) and most < limit
  }
}

pub fn check_all(
  operations: [Operation],
  rules: Rules,
  limits: [Size],
  skipped: [Text],
) -> Verdict {
  proved require is_well_kinded(rules),
    has_room_for(limits),
    every operation in operations { rules.operations.has(operation) }
  claim if succeeds { is_right(result, operations, rules, limits, skipped) }

  // Whatever is skipped is printed first, then each operation's finding, in order, then any note,
  // and nothing else.
  spec heading_count = Int(not skipped.is_empty())
  spec note_position = heading_count + operations.size
  claim never uses Stdout except [io.write_stdout]
  claim before io.write_stdout(text) {
    if io.write_stdout.calls.size < heading_count {
      text == report.describe_skipped(skipped).bytes
    } else if io.write_stdout.calls.size < note_position {
      last search.check returned finding
        and operations.get(io.write_stdout.calls.size - heading_count) == finding.operation
        and finding.rules == rules
        and finding.limits == limits
        and finding.skipped == skipped
        and text == report.describe(finding).bytes
    } else {
      has_stated_limits()
        and is_limit_out_of_reach(rules, limits)
        and last most_people returned some(most)
        and is_most_people(most, rules, limits)
        and text == report.note_words(most)
    }
  }

  claim if succeeds {
    has_note = has_stated_limits() and is_limit_out_of_reach(rules, limits)
    io.write_stdout.calls.size == note_position + Int(has_note)
  }

  if not skipped.is_empty() { io.write_stdout(report.describe_skipped(skipped)) }

  var worst = Verdict.clean, are_limits_stated = false
  for operation in operations {
    invariant are_limits_stated == has_stated_limits()

    finding = search.check(rules, operation, limits, skipped)
    io.write_stdout(report.describe(finding))
    if report.states_limits(finding) { are_limits_stated = true }
    verdict = verdict_of(finding)
    if Int(verdict) > Int(worst) { worst = verdict }
  }

  // If nothing was kept, the search may have stopped far short of a limit that's out of reach.
  if are_limits_stated and most_people(rules, limits) is some(most) and most < limits[person] {
    io.write_stdout(report.describe_note(most))
  }

  worst
}
