// Formulas can't name an individual, so two worlds that differ only in who has which number behave
// alike. This module picks out the ones that the search has to look at.
import ./circuit { Circuit, Wire, high }
import ./clauses { opposite }
import ./grounding { OpenWorld, wire_of }
import ./rules { KindId, Rules, Variable }
import ./swaps { Swap }
import ./world { Individual, Row }

// Returns one list of arguments for each way in which the parameters can coincide. Each argument
// is one that came earlier, or else the lowest-numbered individual that hasn't.
pub fn distinct_arguments(parameters: [Variable], sizes: [Size]) -> List<Row> {
  var lists: List<Row> = [[]]
  for parameter in parameters {
    lists = lists.flat_map(earlier => {
      count = min(first_bystander(parameter.kind, parameters, earlier) + 1, sizes[parameter.kind])
      List.filled_by(count, individual => earlier + [Individual(individual)])
    })
  }

  lists
}

// Returns the number from which the individuals of a kind aren't among the arguments.
fn first_bystander(kind: KindId, parameters: [Variable], arguments: [Individual]) -> Size {
  var first: Size = 0
  for at, argument in arguments {
    if parameters[at].kind == kind { first = max(first, argument + 1) }
  }

  first
}

// Read a world as a binary number, with a digit for each possible row. Returns a wire that's high
// if no swap of two neighboring bystanders makes that number larger. Among the renamings of a
// world, the largest always passes, and most of the others don't.
pub fn in_standard_order(
  edit circuit: Circuit,
  rules: Rules,
  world: OpenWorld,
  parameters: [Variable],
  arguments: [Individual],
) -> Wire {
  var wires = List<Wire>()
  for kind, size in world.sizes {
    for second in first_bystander(kind, parameters, arguments) + 1..size {
      swap = Swap { kind, first: second - 1, second }
      wires.push(is_at_least(edit circuit, digits_moved_by(swap, rules, world)))
    }
  }

  circuit.all_of(wires)
}

// Returns each pair of digits that the swap exchanges, from the most significant.
fn digits_moved_by(swap: Swap, rules: Rules, world: OpenWorld) -> List<(Wire, Wire)> {
  var pairs = List<(Wire, Wire)>()
  for relation, rows in world.tables {
    for row, wire in rows {
      renamed = swap.applied_to(row, rules.relations[relation].columns)
      if row < renamed { pairs.push((wire, wire_of(rows, renamed))) }
    }
  }

  pairs
}

// Compares the number that the pairs' first digits make with the one that their second digits do.
fn is_at_least(edit circuit: Circuit, pairs: [(Wire, Wire)]) -> Wire {
  var rest = high
  for (left, right) in reverse pairs {
    is_greater = circuit.all_of([left, opposite(right)])
    is_not_less = circuit.any_of([left, opposite(right)])
    is_settled = circuit.any_of([is_greater, rest])
    rest = circuit.all_of([is_not_less, is_settled])
  }

  rest
}
