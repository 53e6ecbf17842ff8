part of arguments

pub spec data Arguments { values: List<Individual> }

pub spec fn unused_from(kind: KindId, parameters: [Variable], arguments: [Individual]) -> Int {
  claim result >= 0
  claim every at, argument in arguments {
    if at < parameters.size and parameters[at].kind == kind { argument < result }
  }

  last = arguments.last() else return 0
  at = arguments.size - 1
  earlier = unused_from(kind, parameters, arguments[..at])
  if at < parameters.size and parameters[at].kind == kind {
    max(earlier, last + 1)
  } else {
    earlier
  }
}

// Whether no argument skips a number.
pub spec fn are_lowest(arguments: [Individual], parameters: [Variable]) -> Bool {
  arguments.size <= parameters.size and every at, argument in arguments {
    argument <= unused_from(parameters[at].kind, parameters, arguments[..at])
  }
}

pub spec fn has_all_lowest(
  lists: [Row],
  parameters: [Variable],
  sizes: [Size],
  count: Size,
) -> Bool {
  count <= parameters.size and every row: Arguments {
    if is_below(row.values, bounds_for(parameters, sizes)) and are_lowest(row.values, parameters) {
      lists.has(row.values[..count])
    }
  }
}

// If no argument skips a number, each parameter of a kind brings in one more individual at most.
proof fn each_parameter_adds_one_at_most(
  kind: KindId,
  parameters: [Variable],
  arguments: [Individual],
  count: Int,
) {
  require are_lowest(arguments, parameters), 0 <= count <= arguments.size
  decreases count
  claim unused_from(kind, parameters, arguments[..count])
    <= parameters[..count].count(each => each.kind == kind)

  if count > 0 {
    each_parameter_adds_one_at_most(kind, parameters, arguments, count - 1)
  }
}

spec fn highest_argument(parameters: [Variable], sizes: [Size], at: Int) -> Int {
  claim result >= 0

  parameter = parameters.get(at) else return 0
  earlier = parameters[..at].count(each => each.kind == parameter.kind)
  max(min(earlier, (sizes.get(parameter.kind) else 0) - 1), 0)
}

// How many inputs the first few arguments take.
pub spec fn step_count(parameters: [Variable], sizes: [Size], count: Int) -> Int {
  decreases count

  if count <= 0 { return 0 }
  step_count(parameters, sizes, count - 1) + highest_argument(parameters, sizes, count - 1)
}

// The values of those inputs that choose these arguments.
pub spec fn step_values(
  arguments: [Individual],
  parameters: [Variable],
  sizes: [Size],
  count: Int,
) -> [Bool] {
  decreases count
  claim result.size == step_count(parameters, sizes, count)

  if count <= 0 { return [] }
  steps = range_list(0, highest_argument(parameters, sizes, count - 1))
  step_values(arguments, parameters, sizes, count - 1)
    + steps.map(step => step < (arguments.get(count - 1) else 0))
}

// Whether the inputs after those skipped have these values.
pub spec fn inputs_are(skipped: Int, values: [Bool], setting: Setting) -> Bool {
  every at, value in values { setting.is_true(2 * (1 + skipped + at)) == value }
}

proof fn one_more_argument(
  skipped: Int,
  arguments: [Individual],
  parameters: [Variable],
  sizes: [Size],
  at: Int,
  setting: Setting,
) {
  first = skipped + step_count(parameters, sizes, at)

  require 0 <= at < arguments.size
  require inputs_are(skipped, step_values(arguments, parameters, sizes, at + 1), setting)

  claim inputs_are(skipped, step_values(arguments, parameters, sizes, at), setting)
  claim every step in 0..highest_argument(parameters, sizes, at) {
    setting.is_true(2 * (1 + first + step)) == (step < arguments[at])
  }
}

// Renames the arguments from `at` on, one at a time, so that none skips a number.
pub spec fn with_lowest_arguments(
  attempt: Attempt,
  at: Int,
  rules: Rules,
  operation: Operation,
) -> Attempt {
  opaque

  require is_well_kinded(rules), operation_fits(operation, rules.relations)
  require attempt.state.allows(rules, operation, attempt.arguments)
  require 0 <= at <= operation.parameters.size,
    are_lowest(attempt.arguments[..at], operation.parameters)
  decreases operation.parameters.size - at
  claim is_matched(attempt, result, rules, operation)
  claim are_lowest(result.arguments, operation.parameters)

  parameter = operation.parameters.get(at) else return attempt
  argument = attempt.arguments[at]
  lowest = unused_from(parameter.kind, operation.parameters, attempt.arguments[..at])
  if argument <= lowest {
    proof one_more_is_lowest(attempt.arguments, at, operation.parameters)
    return with_lowest_arguments(attempt, at + 1, rules, operation)
  }

  swap = Swap { kind: parameter.kind, first: Individual(lowest), second: argument }
  renamed = swap.on_attempt(attempt, rules, operation)
  proof no_rule_notices(swap, attempt, rules, operation)
  prove renamed.arguments[..at] == attempt.arguments[..at]
  proof one_more_is_lowest(renamed.arguments, at, operation.parameters)
  with_lowest_arguments(renamed, at + 1, rules, operation)
}

proof fn one_more_is_lowest(arguments: [Individual], at: Int, parameters: [Variable]) {
  require 0 <= at < arguments.size, at < parameters.size, are_lowest(arguments[..at], parameters)
  require arguments[at] <= unused_from(parameters[at].kind, parameters, arguments[..at])
  claim are_lowest(arguments[..at + 1], parameters)
}
