// Chooses the arguments that a search tries. Formulas can't name an individual, so all that matters
// is which arguments are the same. It's enough to try those that skip no number.
part proofs/arguments

import ./circuit { Circuit, Wire, all_high, high }
import ./clauses { Setting, opposite }
import ./kinds { is_well_kinded, operation_fits }
import ./meaning { Attempt, State, bounds_for }
import ./population { Population }
import ./rules { KindId, Operation, Rules, Variable }
import ./swaps { Swap, is_matched, no_rule_notices }
import ./terms { Term, is_row, possible_rows, values_of }
import ./tuples { is_below }
import ./world { Individual, Row }

// Returns one list of arguments for each way in which the first few parameters can coincide. Each
// argument is one that came earlier, or else the lowest-numbered individual that hasn't.
pub fn distinct_arguments(parameters: [Variable], sizes: [Size], count: Size) -> List<Row> {
  claim has_all_lowest(result, parameters, sizes, count)

  var lists: List<Row> = [[]]
  for at, parameter in parameters[..count] {
    // Any arguments that skip no number begin with one of the lists so far.
    invariant every row: Arguments {
      if is_below(row.values, bounds_for(parameters, sizes))
          and are_lowest(row.values, parameters) {
        lists.has(row.values[..at])
      }
    }

    spec shorter = lists
    lists =
      lists.flat_map(earlier => with_next_argument(earlier, parameter.kind, parameters, sizes))
    prove every row: Arguments {
      if is_below(row.values, bounds_for(parameters, sizes))
          and are_lowest(row.values, parameters) {
        lists.has(row.values[..at + 1])
      }
    } by {
      if shorter.find(row.values[..at]) is some(place) {
        longer = with_next_argument(shorter[place], parameter.kind, parameters, sizes)
        prove longer[row.values[at]] == row.values[..at + 1]
      }
    }
  }

  lists
}

// Returns the earlier arguments, followed in turn by each next one that skips no number.
fn with_next_argument(
  earlier: [Individual],
  kind: KindId,
  parameters: [Variable],
  sizes: [Size],
) -> List<Row> {
  claim kind < sizes.size
  claim result.size == min(unused_from(kind, parameters, earlier) + 1, sizes[kind])
  claim every at, longer in result { longer == earlier + [Individual(at)] }

  count = min(first_bystander(kind, parameters, earlier) + 1, sizes[kind])
  List.filled_by(count, individual => earlier + [Individual(individual)])
}

// Returns the number from which the individuals of a kind aren't among the arguments.
fn first_bystander(kind: KindId, parameters: [Variable], arguments: [Individual]) -> Size {
  claim result == unused_from(kind, parameters, arguments)

  var first: Size = 0
  for at, argument in arguments {
    if parameters[at].kind == kind { first = max(first, argument + 1) }
  }

  first
}

// Returns an open term for each parameter, whose steps are new inputs.
pub fn unknown_arguments(
  edit circuit: Circuit,
  parameters: [Variable],
  sizes: [Size],
) -> List<Term> {
  spec skipped = (old circuit).input_count
  claim result.size == parameters.size
  claim circuit.input_count == skipped + step_count(parameters, sizes, parameters.size)

  // Any arguments that skip no number are some choice of those inputs.
  claim every row: Arguments, setting: Setting {
    if is_below(row.values, bounds_for(parameters, sizes))
        and are_lowest(row.values, parameters)
        and inputs_are(
          skipped,
          step_values(row.values, parameters, sizes, parameters.size),
          setting,
        ) {
      values_of(result, setting) == row.values
    }
  }

  var terms = List<Term>()
  for at, parameter in parameters {
    invariant terms.size == at
      and circuit.input_count == skipped + step_count(parameters, sizes, at)
    invariant every row: Arguments, setting: Setting {
      if is_below(row.values, bounds_for(parameters, sizes))
          and are_lowest(row.values, parameters)
          and inputs_are(skipped, step_values(row.values, parameters, sizes, at), setting) {
        every i in 0..at { terms[i].value(setting) == row.values[i] }
      }
    }

    earlier = parameters[..at].count(each => each.kind == parameter.kind)
    spec first = circuit.input_count
    var steps = List<Wire>()
    for step in 0..min(earlier, sizes[parameter.kind] - 1) {
      invariant steps.size == step and circuit.input_count == first + step
      invariant every i, wire in steps { wire == 2 * (1 + first + i) }

      steps.push(circuit.new_input())
    }

    spec wires = steps
    terms.push(:open(steps))
    prove wires.size == highest_argument(parameters, sizes, at)
    prove every row: Arguments, setting: Setting {
      if is_below(row.values, bounds_for(parameters, sizes))
          and are_lowest(row.values, parameters)
          and inputs_are(skipped, step_values(row.values, parameters, sizes, at + 1), setting) {
        inputs_are(skipped, step_values(row.values, parameters, sizes, at), setting)
          and terms[at].value(setting) == row.values[at]
      }
    } by {
      each_parameter_adds_one_at_most(parameter.kind, parameters, row.values, at)
      one_more_argument(skipped, row.values, parameters, sizes, at, setting)
      prove every i, wire in wires { setting.is_true(wire) == (i < row.values[at]) }
    }
  }

  terms
}

// Returns a wire that's high if each argument exists, and none skips a number.
pub fn are_lowest_that_exist(
  edit circuit: Circuit,
  population: Population,
  parameters: [Variable],
  arguments: [Term],
) -> Wire {
  claim circuit.extends(old circuit)
  claim every state: State, setting: Setting {
    values = values_of(arguments, setting)
    if circuit.agrees(setting)
        and population.shows(state.sizes, setting)
        and is_below(values, bounds_for(parameters, state.sizes))
        and are_lowest(values, parameters) {
      setting.is_true(result)
    }
  }

  var wires = List<Wire>()
  for at, parameter in parameters {
    for row in possible_rows([at], arguments) {
      invariant every state: State, setting: Setting {
        values = values_of(arguments, setting)
        if circuit.agrees(setting)
            and population.shows(state.sizes, setting)
            and is_below(values, bounds_for(parameters, state.sizes))
            and are_lowest(values, parameters) {
          all_high(wires, setting)
        }
      }

      is_chosen = is_row(edit circuit, [at], arguments, row)
      is_next = used_up_to(edit circuit, parameter.kind, row[0], parameters, arguments[..at])
      is_allowed = circuit.all_of([population.has(parameter.kind, row[0]), is_next])
      prove every setting: Setting {
        values_of(arguments[..at], setting) == values_of(arguments, setting)[..at]
      }

      wires.push(circuit.any_of([opposite(is_chosen), is_allowed]))
    }
  }

  circuit.all_of(wires)
}

// Returns a wire that's high if the bystanders of a kind start at this number or later.
pub fn used_up_to(
  edit circuit: Circuit,
  kind: KindId,
  number: Size,
  parameters: [Variable],
  arguments: [Term],
) -> Wire {
  claim circuit.extends(old circuit)
  claim every setting: Setting {
    if circuit.agrees(setting) {
      setting.is_true(result)
        == (unused_from(kind, parameters, values_of(arguments, setting)) >= number)
    }
  }

  if number == 0 { return high }

  var wires = List<Wire>()
  for at, argument in arguments {
    invariant every setting: Setting {
      if circuit.agrees(setting) {
        (any wire in wires { setting.is_true(wire) })
          == (unused_from(kind, parameters, values_of(arguments, setting)[..at]) >= number)
      }
    }

    if parameters[at].kind == kind { wires.push(argument.reaches(edit circuit, number - 1)) }
  }

  circuit.any_of(wires)
}
