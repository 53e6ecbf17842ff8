import ./grounding { unknown_world }
import ./parser
import ./terms { values_with, with_known }
import ./tuples
import ./world { World }

fn variables(kinds: List<KindId>) -> List<Variable> {
  kinds.map(kind => Variable { name: "v", kind })
}

test "arguments are listed once for each way to coincide" {
  expect distinct_arguments(variables([0, 0, 0]), [9], 3)
    == [[0, 0, 0], [0, 0, 1], [0, 1, 0], [0, 1, 1], [0, 1, 2]]
  expect distinct_arguments(variables([0, 0, 0]), [2], 3).size == 4
  expect distinct_arguments(variables([0, 1, 0]), [3, 3], 3) == [[0, 0, 0], [0, 0, 1]]
  expect distinct_arguments(variables([0, 1]), [3, 0], 2).is_empty()
  expect distinct_arguments([], [0], 0) == [[]]
  expect distinct_arguments(variables([0, 0, 0]), [9], 2) == [[0, 0], [0, 1]]
}

// A kind, or how many there are of one.
type Few = Int where 0 <= it < 3

test "open arguments can be just those that would be listed" (kinds: [Few; 5], extra: [Few; 3]) {
  parameters = variables(kinds.map(kind => KindId(kind)))
  sizes = extra.map(count => Size(count + 1))
  var (circuit, world) = unknown_world(Rules {}, sizes, sizes)
  open = unknown_arguments(edit circuit, parameters, sizes)
  var goal = are_lowest_that_exist(edit circuit, world.population, parameters, open)
  var found = List<Row>()
  while circuit.satisfy(goal) is some(inputs) {
    values = values_with(open, inputs)
    found.push(values)
    is_found = is_row(edit circuit, [0, 1, 2, 3, 4], open, values)
    goal = circuit.all_of([goal, opposite(is_found)])
  }

  expect found.sorted() == distinct_arguments(parameters, sizes, parameters.size)
}

// Returns every world in standard order, by ruling out each one as it's found.
fn standard_worlds(rules: Rules, sizes: [Size], arguments: [Individual]) -> List<World> {
  var (circuit, world) = unknown_world(rules, sizes, sizes)
  inputs = world.tables.flat_map(rows => rows.values())
  parameters = variables(arguments.map(_ => 0))
  var goal = in_standard_order(edit circuit, rules, world, parameters, with_known([], arguments))
  var found = List<World>()
  while circuit.satisfy(goal) is some(rows) {
    found.push(world.with_inputs(rows))
    differs = circuit.any_of(inputs.map(wire => if rows.has(wire) { opposite(wire) } else { wire }))
    goal = circuit.all_of([goal, differs])
  }

  found
}

fn permutations(size: Size) -> List<Row> {
  tuples.below(List.filled(size, size)).filter(names => Set.of(names).size == size)
}

// Counts the different worlds that renaming can make of these, if the arguments keep their names.
fn count_renamings(rules: Rules, worlds: [World], arguments: [Individual]) -> Int {
  var seen = Set<List<List<Row>>>()
  for world in worlds {
    for people in permutations(world.sizes[0]) {
      if arguments.any(argument => people[argument] != argument) { continue }
      for addresses in permutations(world.sizes[1]) {
        names = [people, addresses]
        seen.add(List.filled_by(world.tables.size, relation => {
          columns = rules.relations[relation].columns
          renamed = world.tables[relation].map(
            row => List.filled_by(row.size, at => names[columns[at].kind][row[at]])
          )
          renamed.sorted()
        }))
      }
    }
  }

  seen.size
}

test "one column needs just one world for each number of rows" {
  rules = parser.parse("relation alive(person: Person)")
  expect standard_worlds(rules, [6], []).size == 7
}

// The counts come from trying each swap on all 512 worlds, in a separate program.
test "every world is a renaming of one that's kept, and many are skipped" {
  graph = "relation knows(a, b: Person)"
  homes = "relation alive(p: Person) relation lives_at(p: Person, a: Address)"
  (relations, has_argument, kept_count) =
    each((graph, false, 139), (graph, true, 272), (homes, false, 77), (homes, true, 168))
  arguments: Row = if has_argument { [0] } else { [] }
  rules = parser.parse("kind Address {relations}")
  kept = standard_worlds(rules, [3, 2], arguments)
  expect count_renamings(rules, kept, arguments) == 512
  expect kept.size == kept_count
}
