// Turns formulas and operations into circuits, over a world whose size and rows aren't known yet.
part proofs/grounding

import ./circuit { Circuit, Wire, all_high, count_high }
import ./clauses { Setting, opposite }
import ./meaning {
  Fact, State, admits, bounds_for, chains_join, chains_stay_within, fact_for, link, value_at,
}
import ./population { Population, members_match, optional_members, unknown_population }
import ./rules {
  Change, Effect, Formula, Operation, Quantifier, Relation, RelationId, Rules, Slot, Variable,
}
import ./terms { Term, is_row, possible_rows, row_at, values_of, with_known }
import ./tuples { all_below, counts_within, is_below, is_within }
import ./world { Individual, Row, World, choices }

// Has every row that a relation could hold, with a wire that says whether it does.
pub type Table = Map<Row, Wire>

pub type OpenWorld {
  pub readonly population: Population,
  pub readonly tables: List<Table>,        // These have room for the largest population.
  chains: Map<RelationId, Table> = Map(),  // The transitive closures that have been needed.
}

pub spec fn is_on(rows: Table, row: [Individual], setting: Setting) -> Bool {
  rows.get(row) is some(wire) and setting.is_true(wire)
}

pub spec fn lists(tables: [Table], fact: Fact, setting: Setting) -> Bool {
  tables.get(fact.relation) is some(rows) and is_on(rows, fact.row, setting)
}

// Whether the wires that are high in this setting are those of just the state's individuals, rows
// and chains.
pub spec fn OpenWorld.shows(self, state: State, setting: Setting) -> Bool {
  @population.shows(state.sizes, setting)
    and shows_rows(@tables, state, setting)
    and every relation: RelationId {
      if @chains.get(relation) is some(chains) { shows_chains(chains, relation, state, setting) }
    }
}

pub spec fn shows_rows(tables: [Table], state: State, setting: Setting) -> Bool {
  every fact: Fact { state.has(fact) == lists(tables, fact, setting) }
}

spec fn shows_chains(chains: Table, relation: RelationId, state: State, setting: Setting) -> Bool {
  every from: Individual, to: Individual {
    is_on(chains, [from, to], setting) == state.has_chain(relation, from, to)
  }
}

// Whether this is the earlier world, perhaps with more closures, whose gates are in the circuit.
pub spec fn OpenWorld.extends(self, earlier: OpenWorld, circuit: Circuit) -> Bool {
  identical(@population, earlier.population)
    and identical(@tables, earlier.tables)
    and every state: State, setting: Setting {
      if circuit.agrees(setting) and earlier.shows(state, setting) { @shows(state, setting) }
    }
}

// The world that `before` reads. A formula that sees only one state needs none.
pub data Past { world: OpenWorld? = none }

pub spec fn Past.shows(self, state: State, setting: Setting) -> Bool {
  if @world is some(world) { world.shows(state, setting) }
}

pub spec fn Past.extends(self, earlier: Past, circuit: Circuit) -> Bool {
  every state: State, setting: Setting {
    if circuit.agrees(setting) and earlier.shows(state, setting) { @shows(state, setting) }
  }
}

// Returns the world in which each individual beyond the fewest, and then each possible row, is an
// input of a new circuit.
pub fn unknown_world(rules: Rules, fewest: [Size], most: [Size]) -> (Circuit, OpenWorld) {
  proved require is_within(fewest, most)
  spec members = optional_members(fewest, most, most.size)
  spec facts = possible_facts(rules.relations, most)
  claim result.1.population.most == most and result.0.input_count == members.size + facts.size

  // Every world in that range of sizes is some choice of the inputs.
  claim every state: State, setting: Setting {
    if is_within(fewest, state.sizes)
        and is_within(state.sizes, most)
        and state.is_possible(rules)
        and members_match(members, state.sizes, setting)
        and inputs_match(members.size, facts, state, setting) {
      result.1.shows(state, setting)
    }
  }

  var (circuit, population) = unknown_population(fewest, most)
  var tables = List<Table>()
  for at, relation in rules.relations {
    spec earlier = possible_facts(rules.relations[..at], most)

    invariant tables.size == at and circuit.input_count == members.size + earlier.size
    invariant every state: State, setting: Setting, fact: Fact {
      if inputs_match(members.size, earlier, state, setting) {
        lists(tables, fact, setting) == (earlier.has(fact) and state.has(fact))
      }
    }

    var rows = Table()
    for row in choices(relation.columns, most) {
      spec so_far = earlier + as_facts(at, _rest.done())

      invariant _rest.bounds == bounds_for(relation.columns, most)
      invariant circuit.input_count == members.size + so_far.size
      invariant every state: State, setting: Setting, fact: Fact {
        if inputs_match(members.size, so_far, state, setting) and fact.relation == at {
          is_on(rows, fact.row, setting) == (_rest.done().has(fact.row) and state.has(fact))
        }
      }

      rows[row] = circuit.new_input()
    }

    tables.push(rows)
  }

  (circuit, OpenWorld { population, tables })
}

// Returns a wire that's high if the inputs make a world: one whose rows name only those who exist.
pub fn OpenWorld.is_possible(self, edit circuit: Circuit, rules: Rules) -> Wire {
  claim circuit.extends(old circuit)
  claim every state: State, setting: Setting {
    if circuit.agrees(setting) and @shows(state, setting) and state.is_possible(rules) {
      setting.is_true(result)
    }
  }

  var wires: List<Wire> = [@population.has_no_gaps(edit circuit)]
  for relation, rows in @tables {
    invariant every state: State, setting: Setting {
      if circuit.agrees(setting) and @shows(state, setting) and state.is_possible(rules) {
        all_high(wires, setting)
      }
    }

    for row, is_there in rows {
      columns = rules.relations[relation].columns
      all_exist = @population.has_each(edit circuit, columns, row)
      prove every state: State, setting: Setting {
        if @shows(state, setting) and state.is_possible(rules) and setting.is_true(is_there) {
          state.has(Fact { relation, row }) and is_below(row, bounds_for(columns, state.sizes))
        }
      }

      wires.push(circuit.any_of([opposite(is_there), all_exist]))
    }
  }

  circuit.all_of(wires)
}

// Returns the complete world that has the individuals and the rows whose inputs are high.
pub fn OpenWorld.with_inputs(self, high_inputs: Set<Wire>) -> World {
  claim is_within(result.sizes, @population.most)

  tables =
    @tables.map(rows => Set.of(rows.keys().filter(row => high_inputs.has(wire_of(rows, row)))))
  World { sizes: @population.sizes_with(high_inputs), tables }
}

pub fn wire_of(rows: Table, row: [Individual]) -> Wire {
  rows.get(row) else panic("a table has every row of the right kinds")
}

// Returns a wire that's high if the table has the row that the terms in these slots make.
fn look_up(edit circuit: Circuit, rows: Table, slots: [Slot], terms: [Term]) -> Wire {
  claim circuit.extends(old circuit)
  claim every setting: Setting {
    if circuit.agrees(setting) {
      setting.is_true(result) == is_on(rows, row_at(slots, terms, setting), setting)
    }
  }

  candidates = possible_rows(slots, terms)
  if candidates is [only] { return wire_of(rows, only) }

  var wires = List<Wire>()
  for done, row in candidates {
    invariant every setting: Setting {
      named = row_at(slots, terms, setting)
      if circuit.agrees(setting) {
        (any wire in wires { setting.is_true(wire) })
          == (candidates[..done].has(named) and is_on(rows, named, setting))
      }
    }

    is_named = is_row(edit circuit, slots, terms, row)
    wires.push(circuit.all_of([is_named, wire_of(rows, row)]))
  }

  circuit.any_of(wires)
}

fn are_same(edit circuit: Circuit, left: Slot, right: Slot, terms: [Term]) -> Wire {
  claim circuit.extends(old circuit)
  claim every setting: Setting {
    values = values_of(terms, setting)
    if circuit.agrees(setting) {
      setting.is_true(result) == (value_at(values, left) == value_at(values, right))
    }
  }

  var wires = List<Wire>()
  pairs = possible_rows([left, right], terms)
  for done, pair in pairs {
    invariant every setting: Setting {
      named = row_at([left, right], terms, setting)
      if circuit.agrees(setting) {
        (any wire in wires { setting.is_true(wire) })
          == (pairs[..done].has(named) and named[0] == named[1])
      }
    }

    if pair[0] == pair[1] { wires.push(is_row(edit circuit, [left, right], terms, pair)) }
  }

  circuit.any_of(wires)
}

// Returns a wire that's high in just the worlds that satisfy the formula.
pub fn OpenWorld.ground(
  edit self,
  edit circuit: Circuit,
  edit past: Past,
  formula: Formula,
  terms: [Term],
) -> Wire {
  claim circuit.extends(old circuit)
    and @extends(old self, circuit)
    and past.extends(old past, circuit)
  claim every state: State, earlier: State, setting: Setting {
    if circuit.agrees(setting)
        and (old self).shows(state, setting)
        and (old past).shows(earlier, setting) {
      setting.is_true(result) == state.satisfies_since(earlier, formula, values_of(terms, setting))
    }
  }

  match formula {
    :fact(relation, slots) => look_up(edit circuit, @tables[relation], slots, terms)
    :chain(relation, from, to) => {
      chains = @chains.get_or_insert_by(relation, () => closure(edit circuit, @tables, relation))
      look_up(edit circuit, chains, [from, to], terms)
    }
    :before(inner) => {
      edit world = past.world else panic("only a promise reads the state before")
      var no_past = Past {}
      world.ground(edit circuit, edit no_past, inner, terms)
    }
    :same(left, right) => are_same(edit circuit, left, right, terms)
    :negation(inner) => opposite(@ground(edit circuit, edit past, inner, terms))
    :all_of(parts) => @ground_all(edit circuit, edit past, parts, terms)
    :any_of(options) => {
      wires = @ground_each(edit circuit, edit past, options, terms)
      circuit.any_of(wires)
    }
    :equivalent(left, right) => {
      left_wire = @ground(edit circuit, edit past, left, terms)
      right_wire = @ground(edit circuit, edit past, right, terms)
      circuit.equivalent(left_wire, right_wire)
    }
    :quantified(quantifier, body) => {
      wires = @ground_for_each_choice(edit circuit, edit past, quantifier.variables, body, terms)
      baseline = past.baseline(edit circuit, quantifier, body, terms)
      count_fits(edit circuit, quantifier, wires, baseline else wires)
    }
  }
}

pub fn OpenWorld.ground_all(
  edit self,
  edit circuit: Circuit,
  edit past: Past,
  formulas: [Formula],
  terms: [Term],
) -> Wire {
  claim circuit.extends(old circuit)
    and @extends(old self, circuit)
    and past.extends(old past, circuit)
  claim every state: State, earlier: State, setting: Setting {
    if circuit.agrees(setting)
        and (old self).shows(state, setting)
        and (old past).shows(earlier, setting) {
      setting.is_true(result) == every formula in formulas {
        state.satisfies_since(earlier, formula, values_of(terms, setting))
      }
    }
  }

  wires = @ground_each(edit circuit, edit past, formulas, terms)
  circuit.all_of(wires)
}

pub fn OpenWorld.ground_each(
  edit self,
  edit circuit: Circuit,
  edit past: Past,
  formulas: [Formula],
  terms: [Term],
) -> List<Wire> {
  claim result.size == formulas.size
  claim circuit.extends(old circuit)
    and @extends(old self, circuit)
    and past.extends(old past, circuit)
  claim every state: State, earlier: State, setting: Setting {
    if circuit.agrees(setting)
        and (old self).shows(state, setting)
        and (old past).shows(earlier, setting) {
      every at, formula in formulas {
        setting.is_true(result[at])
          == state.satisfies_since(earlier, formula, values_of(terms, setting))
      }
    }
  }

  var wires = List<Wire>()
  for done, formula in formulas {
    invariant wires.size == done

    wires.push(@ground(edit circuit, edit past, formula, terms))
  }

  wires
}

fn OpenWorld.ground_for_each_choice(
  edit self,
  edit circuit: Circuit,
  edit past: Past,
  variables: [Variable],
  body: Formula,
  terms: [Term],
) -> List<Wire> {
  claim circuit.extends(old circuit)
    and @extends(old self, circuit)
    and past.extends(old past, circuit)
  claim every state: State, earlier: State, setting: Setting {
    if circuit.agrees(setting)
        and (old self).shows(state, setting)
        and (old past).shows(earlier, setting) {
      count_high(result, setting) == state.choices(variables)
        .count(choice => state.satisfies_since(earlier, body, values_of(terms, setting) + choice))
    }
  }

  var wires = List<Wire>()
  for choice in choices(variables, @population.most) {
    invariant circuit.extends(old circuit)
      and @extends(old self, circuit)
      and past.extends(old past, circuit)
    invariant every state: State, earlier: State, setting: Setting {
      if circuit.agrees(setting)
          and (old self).shows(state, setting)
          and (old past).shows(earlier, setting) {
        count_high(wires, setting) == _rest.done().count(
          each => state.choices(variables).has(each)
            and state.satisfies_since(earlier, body, values_of(terms, setting) + each)
        )
      }
    }

    wires.push(@ground_choice(edit circuit, edit past, variables, choice, body, terms))
  }

  prove every state: State, earlier: State, setting: Setting {
    if circuit.agrees(setting)
        and (old self).shows(state, setting)
        and (old past).shows(earlier, setting) {
      count_high(wires, setting) == state.choices(variables)
        .count(choice => state.satisfies_since(earlier, body, values_of(terms, setting) + choice))
    }
  } by {
    counts_within(
      bounds_for(variables, state.sizes),
      bounds_for(variables, @population.most),
      choice => state.satisfies_since(earlier, body, values_of(terms, setting) + choice),
    )
  }

  wires
}

// Returns a wire that's high if everyone in the choice exists, and it satisfies the formula.
fn OpenWorld.ground_choice(
  edit self,
  edit circuit: Circuit,
  edit past: Past,
  variables: [Variable],
  choice: [Individual],
  formula: Formula,
  terms: [Term],
) -> Wire {
  claim circuit.extends(old circuit)
    and @extends(old self, circuit)
    and past.extends(old past, circuit)
  claim every state: State, earlier: State, setting: Setting {
    if circuit.agrees(setting)
        and (old self).shows(state, setting)
        and (old past).shows(earlier, setting) {
      setting.is_true(result)
        == (state.choices(variables).has(choice)
          and state.satisfies_since(earlier, formula, values_of(terms, setting) + choice))
    }
  }

  all_exist = @population.has_each(edit circuit, variables, choice)
  holds = @ground(edit circuit, edit past, formula, with_known(terms, choice))
  circuit.all_of([all_exist, holds])
}

// Returns the wires that the quantifier would have counted before the operation, if it pays to
// count from those. That only affects how long the solver takes.
fn Past.baseline(
  edit self,
  edit circuit: Circuit,
  quantifier: Quantifier,
  body: Formula,
  terms: [Term],
) -> List<Wire>? {
  claim circuit.extends(old circuit) and @extends(old self, circuit)

  // `all`, `some` and `no` are each one gate, with no count.
  is_count = quantifier.at_least > 1 or (quantifier.at_most is some(most) and most > 0)
  if not is_count or reads_before(body) { return none }

  edit world = @world else return none
  var no_past = Past {}
  world.ground_for_each_choice(edit circuit, edit no_past, quantifier.variables, body, terms)
}

fn reads_before(formula: Formula) -> Bool {
  match formula {
    :fact(_, _) | :chain(_, _, _) | :same(_, _) => false
    :before(_) => true
    :negation(inner) | :quantified(_, inner) => reads_before(inner)
    :all_of(parts) | :any_of(parts) => parts.any(part => reads_before(part))
    :equivalent(left, right) => reads_before(left) or reads_before(right)
  }
}

fn count_fits(
  edit circuit: Circuit,
  quantifier: Quantifier,
  wires: [Wire],
  baseline: [Wire],
) -> Wire {
  claim circuit.extends(old circuit)
  claim every setting: Setting {
    if circuit.agrees(setting) {
      setting.is_true(result) == admits(quantifier, count_high(wires, setting))
    }
  }

  enough = circuit.at_least_since(quantifier.at_least, wires, baseline)
  most = quantifier.at_most else return enough
  if most >= wires.size { return enough }
  too_many = circuit.at_least_since(most + 1, wires, baseline)
  circuit.all_of([enough, opposite(too_many)])
}

// Warshall's algorithm: each round also allows chains that pass through one more individual.
// An operation's arguments have the lowest numbers, so they go last. The closures from before and
// after it then share the gates of the earlier rounds, which makes them far easier to compare.
fn closure(edit circuit: Circuit, tables: [Table], relation: RelationId) -> Table {
  claim circuit.extends(old circuit)
  claim every state: State, setting: Setting {
    if circuit.agrees(setting) and shows_rows(tables, state, setting) {
      shows_chains(result, relation, state, setting)
    }
  }

  var chains = copy tables[relation]
  count = chains.size.isqrt()

  // The proof leaves it to this test that the rounds reach everyone.
  if chains.any((row, _) => row.any(individual => individual >= count)) {
    panic("a chain's table is a square")
  }

  for middle in reverse 0..count {
    invariant every state: State, setting: Setting {
      if circuit.agrees(setting) and shows_rows(tables, state, setting) {
        is_part_way(chains, relation, middle, count, state, setting)
      }
    }

    spec before = chains
    pass_through(edit circuit, edit chains, middle, count)
    prove every state: State, setting: Setting {
      if circuit.agrees(setting) and shows_rows(tables, state, setting) {
        is_part_way(chains, relation, middle, count, state, setting)
      }
    } by {
      one_more_round(before, chains, relation, middle, count, state, setting)
    }
  }

  prove every state: State, setting: Setting {
    if circuit.agrees(setting) and shows_rows(tables, state, setting) {
      shows_chains(chains, relation, state, setting)
    }
  } by {
    the_last_round_ends_it(chains, relation, count, state, setting)
  }

  chains
}

// Adds the chains that go from someone to `middle`, and on from there.
fn pass_through(edit circuit: Circuit, edit chains: Table, middle: Individual, count: Size) {
  claim circuit.extends(old circuit)
  claim every setting: Setting {
    if circuit.agrees(setting) {
      has_passed(old chains, chains, middle, count, (count, 0), setting)
    }
  }

  for from in 0..count {
    for to in 0..count {
      invariant every setting: Setting {
        if circuit.agrees(setting) {
          has_passed(old chains, chains, middle, count, (from, to), setting)
        }
      }

      through = circuit.all_of([wire_of(chains, [from, middle]), wire_of(chains, [middle, to])])
      either = circuit.any_of([wire_of(chains, [from, to]), through])
      spec before = chains
      chains[[from, to]] = either
      prove every a: Individual, b: Individual {
        chains.get([a, b]) == if a == from and b == to { some(either) } else { before.get([a, b]) }
      }

      prove every setting: Setting {
        if circuit.agrees(setting) {
          has_passed(old chains, chains, middle, count, (from, to + 1), setting)
        }
      } by {
        one_more_pair(old chains, before, chains, middle, count, from, to, setting)
      }
    }
  }
}

// Returns the world that the operation leaves. A row that it doesn't touch keeps its wire.
pub fn OpenWorld.updated(
  edit self,
  edit circuit: Circuit,
  operation: Operation,
  arguments: [Term],
) -> OpenWorld {
  claim circuit.extends(old circuit) and @extends(old self, circuit)
  claim every state: State, setting: Setting {
    if circuit.agrees(setting) and (old self).shows(state, setting) {
      result.shows(state.updated(operation, values_of(arguments, setting)), setting)
    }
  }

  var tables = copy @tables
  @apply_all(edit circuit, edit tables, :remove, operation.changes, arguments)
  @apply_all(edit circuit, edit tables, :add, operation.changes, arguments)
  OpenWorld { population: @population, tables }
}

// Returns a wire that's high if either world has a row that the other lacks.
pub fn OpenWorld.differs_from(self, edit circuit: Circuit, other: OpenWorld) -> Wire {
  claim circuit.extends(old circuit)
  claim every state: State, other_state: State, setting: Setting, fact: Fact {
    if circuit.agrees(setting)
        and @shows(state, setting)
        and other.shows(other_state, setting)
        and state.has(fact) != other_state.has(fact) {
      setting.is_true(result)
    }
  }

  only_here = has_extra_row(edit circuit, @tables, other.tables)
  only_there = has_extra_row(edit circuit, other.tables, @tables)
  circuit.any_of([only_here, only_there])
}

// Returns a wire that's high if the tables have a row that the others lack.
fn has_extra_row(edit circuit: Circuit, tables: [Table], others: [Table]) -> Wire {
  claim circuit.extends(old circuit)
  claim every setting: Setting, fact: Fact {
    if circuit.agrees(setting)
        and lists(tables, fact, setting)
        and not lists(others, fact, setting) {
      setting.is_true(result)
    }
  }

  var wires = List<Wire>()
  for relation, rows in tables {
    for row, is_there in rows {
      invariant every setting: Setting, fact: Fact {
        is_extra = lists(tables, fact, setting) and not lists(others, fact, setting)
        is_done =
          fact.relation < relation or (fact.relation == relation and not _rest.has(fact.row))
        if circuit.agrees(setting) and is_extra and is_done {
          any wire in wires { setting.is_true(wire) }
        }
      }

      wires.push(circuit.all_of([is_there, opposite(wire_of(others[relation], row))]))
    }
  }

  circuit.any_of(wires)
}

// Makes those of the changes that have this effect.
fn OpenWorld.apply_all(
  edit self,
  edit circuit: Circuit,
  edit tables: List<Table>,
  effect: Effect,
  changes: [Change],
  arguments: [Term],
) {
  claim circuit.extends(old circuit) and @extends(old self, circuit)
  claim every state: State, setting: Setting, fact: Fact {
    if circuit.agrees(setting) and (old self).shows(state, setting) {
      lists(tables, fact, setting)
        == if state.affects(effect, changes, values_of(arguments, setting), fact) {
          effect == :add
        } else {
          lists(old tables, fact, setting)
        }
    }
  }

  for change in changes {
    if change.effect == effect { @apply(edit circuit, edit tables, change, arguments) }
  }
}

fn OpenWorld.apply(
  edit self,
  edit circuit: Circuit,
  edit tables: List<Table>,
  change: Change,
  arguments: [Term],
) {
  claim circuit.extends(old circuit) and @extends(old self, circuit)
  claim every state: State, setting: Setting, fact: Fact {
    if circuit.agrees(setting) and (old self).shows(state, setting) {
      lists(tables, fact, setting)
        == if state.selects(change, values_of(arguments, setting), fact) {
          change.effect == :add
        } else {
          lists(old tables, fact, setting)
        }
    }
  }

  for choice in choices(change.variables, @population.most) {
    invariant circuit.extends(old circuit) and @extends(old self, circuit)
    invariant every state: State, setting: Setting, fact: Fact {
      if circuit.agrees(setting) and (old self).shows(state, setting) {
        is_selected = any each in _rest.done() {
          state.choices(change.variables).has(each)
            and state.selects_by(change, values_of(arguments, setting) + each, fact)
        }

        lists(tables, fact, setting)
          == if is_selected { change.effect == :add } else { lists(old tables, fact, setting) }
      }
    }

    var no_past = Past {}
    applies =
      @ground_choice(edit circuit, edit no_past, change.variables, choice, change.filter, arguments)
    terms = with_known(arguments, choice)
    apply_once(edit circuit, edit tables, change, terms, applies)
  }

  prove every state: State, setting: Setting {
    if (old self).shows(state, setting) {
      every each in state.choices(change.variables) {
        is_below(each, bounds_for(change.variables, @population.most))
          and all_below(bounds_for(change.variables, @population.most)).has(each)
      }
    }
  }
}

// Adds or removes the row that the change names, where `applies` is high.
fn apply_once(
  edit circuit: Circuit,
  edit tables: List<Table>,
  change: Change,
  terms: [Term],
  applies: Wire,
) {
  claim circuit.extends(old circuit)
  claim every setting: Setting, fact: Fact {
    is_named =
      fact.relation == change.relation and fact.row == row_at(change.arguments, terms, setting)
    if circuit.agrees(setting) {
      lists(tables, fact, setting)
        == if setting.is_true(applies) and is_named {
          change.effect == :add
        } else {
          lists(old tables, fact, setting)
        }
    }
  }

  rows = possible_rows(change.arguments, terms)
  for done, row in rows {
    invariant every setting: Setting, fact: Fact {
      named = row_at(change.arguments, terms, setting)
      is_done = fact.relation == change.relation and fact.row == named and rows[..done].has(named)
      if circuit.agrees(setting) {
        lists(tables, fact, setting)
          == if setting.is_true(applies) and is_done {
            change.effect == :add
          } else {
            lists(old tables, fact, setting)
          }
      }
    }

    is_named = is_row(edit circuit, change.arguments, terms, row)
    is_affected = circuit.all_of([applies, is_named])
    was_there = wire_of(tables[change.relation], row)
    is_there = match change.effect {
      :remove => circuit.all_of([was_there, opposite(is_affected)])
      :add => circuit.any_of([was_there, is_affected])
    }

    spec before = tables
    tables[change.relation][row] = is_there
    prove every setting: Setting, fact: Fact {
      lists(tables, fact, setting)
        == if fact.relation == change.relation and fact.row == row {
          setting.is_true(is_there)
        } else {
          lists(before, fact, setting)
        }
    }
  }
}
