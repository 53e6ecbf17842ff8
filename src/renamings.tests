import ./grounding { unknown_world }
import ./parser
import ./rules { person }
import ./terms { with_known }
import ./tuples
import ./world { Row, World }

// Returns every world in standard order, by ruling out each one as it's found.
fn standard_worlds(rules: Rules, sizes: [Size], arguments: [Individual]) -> List<World> {
  var (circuit, world) = unknown_world(rules, sizes, sizes)
  inputs = world.tables.flat_map(rows => rows.values())
  parameters = arguments.map(_ => Variable { name: "v", kind: person })
  var goal = in_standard_order(edit circuit, rules, world, parameters, with_known([], arguments))
  var found = List<World>()
  while circuit.satisfy(goal) is some(rows) {
    found.push(world.with_inputs(rows))
    differs = circuit.any_of(inputs.map(wire => if rows.has(wire) { opposite(wire) } else { wire }))
    goal = circuit.all_of([goal, differs])
  }

  found
}

fn permutations(size: Size) -> List<Row> {
  tuples.below(List.filled(size, size)).filter(names => Set.of(names).size == size)
}

// Counts the different worlds that renaming can make of these, if the arguments keep their names.
fn count_renamings(rules: Rules, worlds: [World], arguments: [Individual]) -> Int {
  var seen = Set<List<List<Row>>>()
  for world in worlds {
    for people in permutations(world.sizes[0]) {
      if arguments.any(argument => people[argument] != argument) { continue }
      for addresses in permutations(world.sizes[1]) {
        names = [people, addresses]
        seen.add(List.filled_by(world.tables.size, relation => {
          columns = rules.relations[relation].columns
          renamed = world.tables[relation].map(
            row => List.filled_by(row.size, at => names[columns[at].kind][row[at]])
          )
          renamed.sorted()
        }))
      }
    }
  }

  seen.size
}

test "one column needs just one world for each number of rows" {
  rules = parser.parse("relation alive(person: Person)")
  expect standard_worlds(rules, [6], []).size == 7
}

// The counts come from trying each swap on all 512 worlds, in a separate program.
test "every world is a renaming of one that's kept, and many are skipped" {
  graph = "relation knows(a, b: Person)"
  homes = "relation alive(p: Person) relation lives_at(p: Person, a: Address)"
  (relations, has_argument, kept_count) =
    each((graph, false, 139), (graph, true, 272), (homes, false, 77), (homes, true, 168))
  arguments: Row = if has_argument { [0] } else { [] }
  rules = parser.parse("kind Address {relations}")
  kept = standard_worlds(rules, [3, 2], arguments)
  expect count_renamings(rules, kept, arguments) == 512
  expect kept.size == kept_count
}
