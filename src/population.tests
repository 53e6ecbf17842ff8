// Returns the sizes of every setting that makes the goal high, by ruling out each as it's found.
fn sizes_meeting(population: Population, edit circuit: Circuit, goal: Wire) -> List<List<Size>> {
  wires = population.presence.flat_map(each => copy each).filter(wire => wire != high)
  var remaining = population.has_no_gaps(edit circuit), found = List<List<Size>>()
  remaining = circuit.all_of([remaining, goal])
  while circuit.satisfy(remaining) is some(inputs) {
    found.push(population.sizes_with(inputs))
    differs =
      circuit.any_of(wires.map(wire => if inputs.has(wire) { opposite(wire) } else { wire }))
    remaining = circuit.all_of([remaining, differs])
  }

  found.sorted()
}

const fewest: List<Size> = [2, 0, 1]
const most: List<Size> = [2, 3, 3]

fn every_size() -> List<List<Size>> {
  tuples.below([3, 4, 4]).filter(sizes => sizes[0] == 2 and sizes[2] >= 1)
}

test "each size in the range is exactly one setting" {
  var (circuit, population) = unknown_population(fewest, most)
  expect sizes_meeting(population, edit circuit, high) == every_size()
}

test "a choice exists in just the sizes that have all of it" {
  var (circuit, population) = unknown_population(fewest, most)
  choice: List<Individual> = [each(0..4), each(0..4)]
  variables = [Variable { name: "a", kind: 2 }, Variable { name: "b", kind: 1 }]
  goal = population.has_each(edit circuit, variables, choice)
  expect sizes_meeting(population, edit circuit, goal)
    == every_size().filter(sizes => choice[0] < sizes[2] and choice[1] < sizes[1])
}

test "sizes are compared by the first kind in which they differ" {
  var (circuit, population) = unknown_population(fewest, most)
  other: List<Size> = [each(1..4), each(0..5), each(0..5)]
  goal = population.is_smaller(edit circuit, other)
  expect sizes_meeting(population, edit circuit, goal)
    == every_size().filter(sizes => sizes < other)
}
