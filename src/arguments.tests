import ./grounding { unknown_world }
import ./terms { values_with }

fn variables(kinds: List<KindId>) -> List<Variable> {
  kinds.map(kind => Variable { name: "v", kind })
}

test "arguments are listed once for each way to coincide" {
  expect distinct_arguments(variables([0, 0, 0]), [9], 3)
    == [[0, 0, 0], [0, 0, 1], [0, 1, 0], [0, 1, 1], [0, 1, 2]]
  expect distinct_arguments(variables([0, 0, 0]), [2], 3).size == 4
  expect distinct_arguments(variables([0, 1, 0]), [3, 3], 3) == [[0, 0, 0], [0, 0, 1]]
  expect distinct_arguments(variables([0, 1]), [3, 0], 2).is_empty()
  expect distinct_arguments([], [0], 0) == [[]]
  expect distinct_arguments(variables([0, 0, 0]), [9], 2) == [[0, 0], [0, 1]]
}

// A kind, or how many there are of one.
type Few = Int where 0 <= it < 3

test "open arguments can be just those that would be listed" (kinds: [Few; 5], extra: [Few; 3]) {
  parameters = variables(kinds.map(kind => KindId(kind)))
  sizes = extra.map(count => Size(count + 1))
  var (circuit, world) = unknown_world(Rules {}, sizes, sizes)
  open = unknown_arguments(edit circuit, parameters, sizes)
  var goal = are_lowest_that_exist(edit circuit, world.population, parameters, open)
  var found = List<Row>()
  while circuit.satisfy(goal) is some(inputs) {
    values = values_with(open, inputs)
    found.push(values)
    is_found = is_row(edit circuit, [0, 1, 2, 3, 4], open, values)
    goal = circuit.all_of([goal, opposite(is_found)])
  }

  expect found.sorted() == distinct_arguments(parameters, sizes, parameters.size)
}
