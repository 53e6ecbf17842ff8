// Looks for a valid world that an operation makes invalid, among all worlds up to a size.
import ./clauses { opposite }
import ./counterexample { Counterexample, replay }
import ./grounding { unknown_world }
import ./renamings { distinct_arguments, in_standard_order }
import ./rules { Operation, Rules }
import ./tuples

pub data Finding {
  // The most individuals of each kind that were tried.
  limits: List<Size>,
  // Whether any valid world meets the prerequisites. If none does, nothing was put to the test.
  is_ever_permitted: Bool,
  // For each condition, a counterexample with as few people as any, if there is one.
  counterexamples: List<Counterexample?>,
}

pub fn check(rules: Rules, operation: Operation, limits: [Size]) -> Finding {
  var finding = Finding {
    limits,
    is_ever_permitted: false,
    counterexamples: rules.conditions.map(_ => none),
  }

  // A condition can break in a small world and hold in every larger one, so no size is left out.
  for sizes in tuples.below(limits.map(limit => limit + 1)) {
    check_size(rules, operation, sizes, edit finding)
    if finding.is_ever_permitted and finding.counterexamples.all(found => found is not none) {
      break
    }
  }

  finding
}

fn check_size(rules: Rules, operation: Operation, sizes: [Size], edit finding: Finding) {
  var (circuit, before) = unknown_world(rules, sizes)
  held = rules.conditions.map(condition => before.ground(edit circuit, condition.formula, []))
  valid = circuit.all_of(held)
  for arguments in distinct_arguments(operation.parameters, sizes) {
    permitted = before.ground_all(edit circuit, operation.prerequisites, arguments)
    ordered = in_standard_order(edit circuit, rules, before, operation.parameters, arguments)
    if not finding.is_ever_permitted {
      can_start = circuit.all_of([valid, permitted, ordered])
      if circuit.satisfy(can_start) is none { continue }
      finding.is_ever_permitted = true
    }

    var after = before.updated(edit circuit, operation, arguments)
    for at, condition in rules.conditions {
      if finding.counterexamples[at] is not none { continue }

      kept = after.ground(edit circuit, condition.formula, [])
      if kept == held[at] { continue }  // The operation touches no row that the condition reads.

      breaks = circuit.all_of([valid, permitted, opposite(kept)])
      goal = circuit.all_of([breaks, ordered])
      rows = circuit.satisfy(goal) else continue
      world = before.with_inputs(circuit.shrink(breaks, rows))
      finding.counterexamples[at] = replay(rules, operation, arguments, at, world)
        else panic("the search found a counterexample that doesn't replay")
    }
  }
}
