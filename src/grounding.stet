// Turns formulas and operations into circuits, over a world whose rows aren't known yet.
import ./circuit { Circuit, Wire, constant }
import ./clauses { opposite }
import ./rules { Effect, Formula, Operation, Quantifier, RelationId, Rules }
import ./world { Individual, Row, World, choices }

// Has every row that a relation could hold, with a wire that says whether it does.
pub type Table = Map<Row, Wire>

pub type OpenWorld {
  pub readonly sizes: List<Size>,
  pub readonly tables: List<Table>,
  chains: Map<RelationId, Table> = Map(),  // The transitive closures that have been needed.
}

// Returns the world in which each possible row is an input of a new circuit.
pub fn unknown_world(rules: Rules, sizes: [Size]) -> (Circuit, OpenWorld) {
  var circuit = Circuit(), tables = List<Table>()
  for relation in rules.relations {
    var rows = Table()
    for row in choices(relation.columns, sizes) { rows[row] = circuit.new_input() }
    tables.push(rows)
  }

  (circuit, OpenWorld { sizes, tables })
}

// Returns the complete world that has the rows whose inputs are high.
pub fn OpenWorld.with_inputs(self, high_inputs: Set<Wire>) -> World {
  tables =
    @tables.map(rows => Set.of(rows.keys().filter(row => high_inputs.has(wire_of(rows, row)))))
  World { sizes: @sizes, tables }
}

pub fn wire_of(rows: Table, row: [Individual]) -> Wire {
  rows.get(row) else panic("a table has every row of the right kinds")
}

// Returns a wire that's high in just the worlds that satisfy the formula.
pub fn OpenWorld.ground(
  edit self,
  edit circuit: Circuit,
  formula: Formula,
  values: [Individual],
) -> Wire {
  match formula {
    :fact(relation, arguments) => wire_of(@tables[relation], arguments.map(slot => values[slot]))
    :chain(relation, from, to) => {
      chains = @chains.get_or_insert_by(relation, () => closure(edit circuit, @tables[relation]))
      wire_of(chains, [values[from], values[to]])
    }
    :same(left, right) => constant(values[left] == values[right])
    :negation(inner) => opposite(@ground(edit circuit, inner, values))
    :all_of(parts) => @ground_all(edit circuit, parts, values)
    :any_of(options) => {
      wires = options.map(option => @ground(edit circuit, option, values))
      circuit.any_of(wires)
    }
    :equivalent(left, right) => {
      left_wire = @ground(edit circuit, left, values)
      right_wire = @ground(edit circuit, right, values)
      circuit.equivalent(left_wire, right_wire)
    }
    :quantified(quantifier, body) => {
      wires = choices(quantifier.variables, @sizes)
        .map(choice => @ground(edit circuit, body, values + choice))
      count_fits(edit circuit, quantifier, wires)
    }
  }
}

pub fn OpenWorld.ground_all(
  edit self,
  edit circuit: Circuit,
  formulas: [Formula],
  values: [Individual],
) -> Wire {
  wires = formulas.map(formula => @ground(edit circuit, formula, values))
  circuit.all_of(wires)
}

fn count_fits(edit circuit: Circuit, quantifier: Quantifier, wires: [Wire]) -> Wire {
  enough = circuit.at_least(quantifier.at_least, wires)
  most = quantifier.at_most else return enough
  if most >= wires.size { return enough }
  too_many = circuit.at_least(most + 1, wires)
  circuit.all_of([enough, opposite(too_many)])
}

// Warshall's algorithm: each round also allows chains that pass through one more individual.
// An operation's arguments have the lowest numbers, so they go last. The closures from before and
// after it then share the gates of the earlier rounds, which makes them far easier to compare.
fn closure(edit circuit: Circuit, links: Table) -> Table {
  var chains = copy links
  for middle in reverse 0..links.size.isqrt() {
    for row, _ in links {
      through =
        circuit.all_of([wire_of(chains, [row[0], middle]), wire_of(chains, [middle, row[1]])])
      chains[row] = circuit.any_of([wire_of(chains, row), through])
    }
  }

  chains
}

// Returns the world that the operation leaves. A row that it doesn't touch keeps its wire.
pub fn OpenWorld.updated(
  edit self,
  edit circuit: Circuit,
  operation: Operation,
  arguments: [Individual],
) -> OpenWorld {
  var tables = copy @tables
  for effect in [Effect.remove, :add] {
    for change in operation.changes {
      if change.effect != effect { continue }
      for choice in choices(change.variables, @sizes) {
        values = arguments + choice
        row = change.arguments.map(slot => values[slot])
        applies = @ground(edit circuit, change.filter, values)
        was_there = wire_of(tables[change.relation], row)
        tables[change.relation][row] = match effect {
          :remove => circuit.all_of([was_there, opposite(applies)])
          :add => circuit.any_of([was_there, applies])
        }
      }
    }
  }

  OpenWorld { sizes: @sizes, tables }
}
