// Turns formulas and operations into circuits, over a world whose size and rows aren't known yet.
// This file has that world, and the parts in grounding/ have what's worked out from it.
part grounding/formulas, grounding/chains, grounding/changes, proofs/grounding, proofs/chains

import ./circuit { Circuit, Wire, all_high, count_high }
import ./clauses { Setting, opposite }
import ./meaning {
  Fact, State, admits, bounds_for, chains_join, chains_stay_within, link, value_at,
}
import ./population { Population, members_match, optional_members, unknown_population }
import ./rules {
  Change, Effect, Formula, Operation, Quantifier, Relation, RelationId, Rules, Slot, Variable,
}
import ./terms { Term, is_row, possible_rows, row_at, values_of, with_known }
import ./tuples { all_below, counts_within, is_below, is_within }
import ./world { Individual, Row, World, choices }

// Has every row that a relation could hold, with a wire that says whether it does.
pub type Table = Map<Row, Wire>

pub type OpenWorld {
  pub readonly population: Population,
  pub readonly tables: List<Table>,        // These have room for the largest population.
  chains: Map<RelationId, Table> = Map(),  // The transitive closures that have been needed.

  // If an operation made this world, the one that it started from. That has two uses: `before`
  // reads it, and a count is worked out from the same count there, which is far quicker for the
  // solver.
  origin: Box<OpenWorld>? = none,
}

pub spec fn is_on(rows: Table, row: [Individual], setting: Setting) -> Bool {
  rows.get(row) is some(wire) and setting.is_true(wire)
}

pub spec fn lists(tables: [Table], fact: Fact, setting: Setting) -> Bool {
  tables.get(fact.relation) is some(rows) and is_on(rows, fact.row, setting)
}

// Whether the wires that are high in this setting are those of just the state's individuals, rows
// and chains.
pub spec fn OpenWorld.shows(self, state: State, setting: Setting) -> Bool {
  @shows_since(state, state, setting)
}

// The same, if `before` reads the earlier state.
pub spec fn OpenWorld.shows_since(self, earlier: State, state: State, setting: Setting) -> Bool {
  @population.shows(state.sizes, setting)
    and shows_rows(@tables, state, setting)
    and (@origin is not some(origin) or origin.shows_since(earlier, earlier, setting))
    and every relation: RelationId {
      if @chains.get(relation) is some(chains) { shows_chains(chains, relation, state, setting) }
    }
}

pub spec fn shows_rows(tables: [Table], state: State, setting: Setting) -> Bool {
  every fact: Fact { state.has(fact) == lists(tables, fact, setting) }
}

spec fn shows_chains(chains: Table, relation: RelationId, state: State, setting: Setting) -> Bool {
  every from: Individual, to: Individual {
    is_on(chains, [from, to], setting) == state.has_chain(relation, from, to)
  }
}

// Whether this is the other world, perhaps with more closures, whose gates are in the circuit.
pub spec fn OpenWorld.extends(self, other: OpenWorld, circuit: Circuit) -> Bool {
  identical(@population, other.population)
    and identical(@tables, other.tables)
    and every state: State, earlier: State, setting: Setting {
      if circuit.agrees(setting) and other.shows_since(earlier, state, setting) {
        @shows_since(earlier, state, setting)
      }
    }
}

// Returns the world in which each individual beyond the fewest, and then each possible row, is an
// input of a new circuit.
pub fn unknown_world(rules: Rules, fewest: [Size], most: [Size]) -> (Circuit, OpenWorld) {
  proved require is_within(fewest, most)
  spec members = optional_members(fewest, most, most.size)
  spec facts = possible_facts(rules.relations, most)
  claim result.1.population.most == most and result.0.input_count == members.size + facts.size

  // Every world in that range of sizes is some choice of the inputs.
  claim every state: State, setting: Setting {
    if is_within(fewest, state.sizes)
        and is_within(state.sizes, most)
        and state.is_possible(rules)
        and members_match(members, state.sizes, setting)
        and inputs_match(members.size, facts, state, setting) {
      result.1.shows(state, setting)
    }
  }

  var (circuit, population) = unknown_population(fewest, most)
  var tables = List<Table>()
  for at, relation in rules.relations {
    spec earlier = possible_facts(rules.relations[..at], most)

    invariant tables.size == at and circuit.input_count == members.size + earlier.size
    invariant every state: State, setting: Setting, fact: Fact {
      if inputs_match(members.size, earlier, state, setting) {
        lists(tables, fact, setting) == (earlier.has(fact) and state.has(fact))
      }
    }

    var rows = Table()
    for row in choices(relation.columns, most) {
      spec so_far = earlier + as_facts(at, _rest.done())

      invariant _rest.bounds == bounds_for(relation.columns, most)
      invariant circuit.input_count == members.size + so_far.size
      invariant every state: State, setting: Setting, fact: Fact {
        if inputs_match(members.size, so_far, state, setting) and fact.relation == at {
          is_on(rows, fact.row, setting) == (_rest.done().has(fact.row) and state.has(fact))
        }
      }

      rows[row] = circuit.new_input()
    }

    tables.push(rows)
  }

  (circuit, OpenWorld { population, tables })
}

// Returns a wire that's high if the inputs make a world: one whose rows name only those who exist.
pub fn OpenWorld.is_possible(self, edit circuit: Circuit, rules: Rules) -> Wire {
  claim circuit.extends(old circuit)
  claim every state: State, setting: Setting {
    if circuit.agrees(setting) and @shows(state, setting) and state.is_possible(rules) {
      setting.is_true(result)
    }
  }

  var wires: List<Wire> = [@population.has_no_gaps(edit circuit)]
  for relation, rows in @tables {
    invariant every state: State, setting: Setting {
      if circuit.agrees(setting) and @shows(state, setting) and state.is_possible(rules) {
        all_high(wires, setting)
      }
    }

    for row, is_there in rows {
      columns = rules.relations[relation].columns
      all_exist = @population.has_each(edit circuit, columns, row)
      prove every state: State, setting: Setting {
        if @shows(state, setting) and state.is_possible(rules) and setting.is_true(is_there) {
          state.has(Fact { relation, row }) and is_below(row, bounds_for(columns, state.sizes))
        }
      }

      wires.push(circuit.any_of([opposite(is_there), all_exist]))
    }
  }

  circuit.all_of(wires)
}

// Returns the complete world that has the individuals and the rows whose inputs are high.
pub fn OpenWorld.with_inputs(self, high_inputs: Set<Wire>) -> World {
  claim is_within(result.sizes, @population.most)

  tables =
    @tables.map(rows => Set.of(rows.keys().filter(row => high_inputs.has(wire_of(rows, row)))))
  World { sizes: @population.sizes_with(high_inputs), tables }
}

pub fn wire_of(rows: Table, row: [Individual]) -> Wire {
  rows.get(row) else panic("a table has every row of the right kinds")
}
