// Formulas can't name an individual, so two worlds that differ only in who has which number behave
// alike. This module picks out the ones that the search has to look at.
part proofs/renamings

import ./circuit { Circuit, Wire, all_high, high }
import ./clauses { Setting, opposite }
import ./grounding { OpenWorld, Table, shows_rows, wire_of }
import ./kinds { is_well_kinded, operation_fits }
import ./meaning { Attempt, Fact, State, bounds_for, value_at }
import ./population { Population }
import ./rules { KindId, Operation, RelationId, Rules, Variable }
import ./swaps { Swap, fact_turns_back, is_matched, no_rule_notices }
import ./terms { Term, is_row, possible_rows, row_at, values_of }
import ./tuples { is_below }
import ./world { Individual, Row }

// Returns one list of arguments for each way in which the first few parameters can coincide. Each
// argument is one that came earlier, or else the lowest-numbered individual that hasn't.
pub fn distinct_arguments(parameters: [Variable], sizes: [Size], count: Size) -> List<Row> {
  claim has_all_lowest(result, parameters, sizes, count)

  var lists: List<Row> = [[]]
  for at, parameter in parameters[..count] {
    // Any arguments that skip no number begin with one of the lists so far.
    invariant every row: Arguments {
      if is_below(row.values, bounds_for(parameters, sizes))
          and are_lowest(row.values, parameters) {
        lists.has(row.values[..at])
      }
    }

    spec shorter = lists
    lists = lists.flat_map(earlier => with_one_more(earlier, parameter.kind, parameters, sizes))
    prove every row: Arguments {
      if is_below(row.values, bounds_for(parameters, sizes))
          and are_lowest(row.values, parameters) {
        lists.has(row.values[..at + 1])
      }
    } by {
      if shorter.find(row.values[..at]) is some(place) {
        longer = with_one_more(shorter[place], parameter.kind, parameters, sizes)
        prove longer[row.values[at]] == row.values[..at + 1]
      }
    }
  }

  lists
}

fn with_one_more(
  earlier: [Individual],
  kind: KindId,
  parameters: [Variable],
  sizes: [Size],
) -> List<Row> {
  claim kind < sizes.size
  claim result.size == min(unused_from(kind, parameters, earlier) + 1, sizes[kind])
  claim every at, longer in result { longer == earlier + [Individual(at)] }

  count = min(first_bystander(kind, parameters, earlier) + 1, sizes[kind])
  List.filled_by(count, individual => earlier + [Individual(individual)])
}

// Returns the number from which the individuals of a kind aren't among the arguments.
fn first_bystander(kind: KindId, parameters: [Variable], arguments: [Individual]) -> Size {
  claim result == unused_from(kind, parameters, arguments)

  var first: Size = 0
  for at, argument in arguments {
    if parameters[at].kind == kind { first = max(first, argument + 1) }
  }

  first
}

// Returns an open term for each parameter, whose steps are new inputs.
pub fn unknown_arguments(
  edit circuit: Circuit,
  parameters: [Variable],
  sizes: [Size],
) -> List<Term> {
  spec skipped = (old circuit).input_count
  claim result.size == parameters.size
  claim circuit.input_count == skipped + step_count(parameters, sizes, parameters.size)

  // Any arguments that skip no number are some choice of those inputs.
  claim every row: Arguments, setting: Setting {
    if is_below(row.values, bounds_for(parameters, sizes))
        and are_lowest(row.values, parameters)
        and inputs_are(
          skipped,
          step_values(row.values, parameters, sizes, parameters.size),
          setting,
        ) {
      values_of(result, setting) == row.values
    }
  }

  var terms = List<Term>()
  for at, parameter in parameters {
    invariant terms.size == at
      and circuit.input_count == skipped + step_count(parameters, sizes, at)
    invariant every row: Arguments, setting: Setting {
      if is_below(row.values, bounds_for(parameters, sizes))
          and are_lowest(row.values, parameters)
          and inputs_are(skipped, step_values(row.values, parameters, sizes, at), setting) {
        every i in 0..at { terms[i].value(setting) == row.values[i] }
      }
    }

    earlier = parameters[..at].count(each => each.kind == parameter.kind)
    spec first = circuit.input_count
    var steps = List<Wire>()
    for step in 0..min(earlier, sizes[parameter.kind] - 1) {
      invariant steps.size == step and circuit.input_count == first + step
      invariant every i, wire in steps { wire == 2 * (1 + first + i) }

      steps.push(circuit.new_input())
    }

    spec wires = steps
    terms.push(:open(steps))
    prove wires.size == highest_argument(parameters, sizes, at)
    prove every row: Arguments, setting: Setting {
      if is_below(row.values, bounds_for(parameters, sizes))
          and are_lowest(row.values, parameters)
          and inputs_are(skipped, step_values(row.values, parameters, sizes, at + 1), setting) {
        inputs_are(skipped, step_values(row.values, parameters, sizes, at), setting)
          and terms[at].value(setting) == row.values[at]
      }
    } by {
      each_parameter_adds_one_at_most(parameter.kind, parameters, row.values, at)
      one_more_argument(skipped, row.values, parameters, sizes, at, setting)
      prove every i, wire in wires { setting.is_true(wire) == (i < row.values[at]) }
    }
  }

  terms
}

// Returns a wire that's high if each argument exists, and none skips a number.
pub fn are_lowest_that_exist(
  edit circuit: Circuit,
  population: Population,
  parameters: [Variable],
  arguments: [Term],
) -> Wire {
  claim circuit.extends(old circuit)
  claim every state: State, setting: Setting {
    values = values_of(arguments, setting)
    if circuit.agrees(setting)
        and population.shows(state.sizes, setting)
        and is_below(values, bounds_for(parameters, state.sizes))
        and are_lowest(values, parameters) {
      setting.is_true(result)
    }
  }

  var wires = List<Wire>()
  for at, parameter in parameters {
    for row in possible_rows([at], arguments) {
      invariant every state: State, setting: Setting {
        values = values_of(arguments, setting)
        if circuit.agrees(setting)
            and population.shows(state.sizes, setting)
            and is_below(values, bounds_for(parameters, state.sizes))
            and are_lowest(values, parameters) {
          all_high(wires, setting)
        }
      }

      is_chosen = is_row(edit circuit, [at], arguments, row)
      is_next = used_up_to(edit circuit, parameter.kind, row[0], parameters, arguments[..at])
      is_allowed = circuit.all_of([population.has(parameter.kind, row[0]), is_next])
      prove every setting: Setting {
        values_of(arguments[..at], setting) == values_of(arguments, setting)[..at]
      }

      wires.push(circuit.any_of([opposite(is_chosen), is_allowed]))
    }
  }

  circuit.all_of(wires)
}

// Returns a wire that's high if the bystanders of a kind start at this number or later.
fn used_up_to(
  edit circuit: Circuit,
  kind: KindId,
  number: Size,
  parameters: [Variable],
  arguments: [Term],
) -> Wire {
  claim circuit.extends(old circuit)
  claim every setting: Setting {
    if circuit.agrees(setting) {
      setting.is_true(result)
        == (unused_from(kind, parameters, values_of(arguments, setting)) >= number)
    }
  }

  if number == 0 { return high }

  var wires = List<Wire>()
  for at, argument in arguments {
    invariant every setting: Setting {
      if circuit.agrees(setting) {
        (any wire in wires { setting.is_true(wire) })
          == (unused_from(kind, parameters, values_of(arguments, setting)[..at]) >= number)
      }
    }

    if parameters[at].kind == kind { wires.push(argument.reaches(edit circuit, number - 1)) }
  }

  circuit.any_of(wires)
}

// Read a world as a binary number, with a digit for each possible row. Returns a wire that's high
// if no swap of two neighboring bystanders makes that number larger. Among the renamings of a
// world, the largest always passes, and most of the others don't.
pub fn in_standard_order(
  edit circuit: Circuit,
  rules: Rules,
  world: OpenWorld,
  parameters: [Variable],
  arguments: [Term],
) -> Wire {
  claim circuit.extends(old circuit)
  claim every state: State, setting: Setting {
    if circuit.agrees(setting)
        and is_largest_in(world, state, setting, rules, parameters, values_of(arguments, setting)) {
      setting.is_true(result)
    }
  }

  var wires = List<Wire>()
  for kind, size in world.population.most {
    invariant every state: State, setting: Setting {
      if circuit.agrees(setting)
          and is_largest_in(
            world,
            state,
            setting,
            rules,
            parameters,
            values_of(arguments, setting),
          ) {
        all_high(wires, setting)
      }
    }

    for second in 1..size {
      moves_an_argument = used_up_to(edit circuit, kind, second, parameters, arguments)
      if moves_an_argument == high { continue }

      swap = Swap { kind, first: second - 1, second }
      is_in_order = is_at_least(edit circuit, digits_moved_by(swap, rules, world))
      is_absent = opposite(world.population.has(kind, second))
      wires.push(circuit.any_of([moves_an_argument, is_absent, is_in_order]))
    }
  }

  circuit.all_of(wires)
}

// Returns each pair of digits that the swap exchanges, from the most significant.
fn digits_moved_by(swap: Swap, rules: Rules, world: OpenWorld) -> List<(Wire, Wire)> {
  claim every state: State, setting: Setting {
    if shows_rows(world.tables, state, setting) {
      compare_pairs(result, setting)
        == compare(facts_of(world.tables), state, swap.on_state(state, rules.relations))
    }
  }

  var pairs = List<(Wire, Wire)>()
  for relation, rows in world.tables {
    spec earlier = facts_of(world.tables[..relation])

    for at in 0..rows.size {
      spec so_far = earlier + facts_in(relation, rows)[..at]

      invariant every state: State, setting: Setting {
        if shows_rows(world.tables, state, setting) {
          compare_pairs(pairs, setting)
            == compare(so_far, state, swap.on_state(state, rules.relations))
        }
      }

      row = rows.key_at(at)
      renamed = swap.applied_to(row, rules.relations[relation].columns)
      spec before = pairs
      if renamed != row and at < position_of(rows, renamed) {
        pairs.push((wire_of(rows, row), wire_of(rows, renamed)))
      }

      spec fact = Fact { relation, row }
      spec moved = Fact { relation, row: renamed }
      prove swap.on_fact(fact, rules.relations) == moved
      proof fact_turns_back(swap, fact, rules.relations)
      prove pairs.size > before.size or moved == fact or so_far.has(moved)
      prove every state: State, setting: Setting {
        other = swap.on_state(state, rules.relations)
        if shows_rows(world.tables, state, setting) {
          compare_pairs(pairs, setting) == compare(so_far + [fact], state, other)
        }
      } by {
        prove swap.on_state(state, rules.relations).has(fact) == state.has(moved)
        prove swap.on_state(state, rules.relations).has(moved) == state.has(fact)
      }
    }
  }

  pairs
}

fn position_of(rows: Table, row: [Individual]) -> Int {
  rows.position(row) else panic("a table has every row of the right kinds")
}

// Compares the number that the pairs' first digits make with the one that their second digits do.
fn is_at_least(edit circuit: Circuit, pairs: [(Wire, Wire)]) -> Wire {
  claim circuit.extends(old circuit)
  claim every setting: Setting {
    if circuit.agrees(setting) {
      setting.is_true(result) == (compare_pairs(pairs, setting) >= 0)
    }
  }

  var rest = high
  for at, (left, right) in reverse pairs {
    invariant every setting: Setting {
      if circuit.agrees(setting) and compare_pairs(pairs[..at], setting) == 0 {
        setting.is_true(rest) == (compare_pairs(pairs, setting) >= 0)
      }
    }

    is_greater = circuit.all_of([left, opposite(right)])
    is_not_less = circuit.any_of([left, opposite(right)])
    is_settled = circuit.any_of([is_greater, rest])
    rest = circuit.all_of([is_not_less, is_settled])
  }

  rest
}
