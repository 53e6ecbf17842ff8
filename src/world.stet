// Works out formulas and operations in the plainest way, on one complete world.
// The search has its own, faster account of them, and this one is what replays its answers.
import ./meaning { Fact, State, bounds_for, chains_grow, chains_stay_within, link }
import ./rules { Change, Formula, Obligation, Operation, RelationId, Rules, Variable }
import ./tuples

// The individuals of each kind are numbered from 0.
pub type Individual = Size
pub type Row = List<Individual>

// `sizes` has the number of individuals of each kind, and `tables` has the rows of each relation.
pub data World { sizes: List<Size>, tables: List<Set<Row>> }

spec fn lists(tables: [Set<Row>], fact: Fact) -> Bool {
  tables.get(fact.relation) is some(rows) and rows.has(fact.row)
}

pub spec fn World.stands_for(self, state: State) -> Bool {
  state.sizes == @sizes and every fact: Fact { state.has(fact) == lists(@tables, fact) }
}

pub spec fn World.state(self) -> State {
  opaque

  claim @stands_for(result)

  State { sizes: @sizes, facts: facts_in(@tables) }
}

spec fn facts_in(tables: [Set<Row>]) -> [Fact] {
  claim every fact: Fact { result.has(fact) == lists(tables, fact) }

  rows = tables.last() else return []
  relation = tables.size - 1
  facts_in(tables[..relation]) + rows.keys().map(row => Fact { relation, row })
}

// Returns every way to choose an individual for each variable.
pub fn choices(variables: [Variable], sizes: [Size]) -> tuples.Tuples {
  claim result.bounds == bounds_for(variables, sizes) and result.position() == 0

  tuples.below(variables.map(variable => sizes[variable.kind]))
}

// Returns those of an operation's arguments that are in scope for a condition or a promise.
pub fn visible_to<T>(obligation: Obligation, arguments: [T]) -> [T] {
  match obligation.sort {
    :condition | :shared_promise => []
    :own_promise => arguments
  }
}

// `values` has an individual for each variable that's in scope.
pub fn World.satisfies(self, formula: Formula, values: [Individual]) -> Bool {
  claim every state: State {
    if @stands_for(state) { result == state.satisfies(formula, values) }
  }

  @satisfies_since(self, formula, values)
}

// The same, for a formula in which `before` reads another world.
pub fn World.satisfies_since(self, past: World, formula: Formula, values: [Individual]) -> Bool {
  claim every state: State, earlier: State {
    if @stands_for(state) and past.stands_for(earlier) {
      result == state.satisfies_since(earlier, formula, values)
    }
  }

  match formula {
    :fact(relation, arguments) => @tables[relation].has(arguments.map(slot => values[slot]))
    :chain(relation, from, to) => @reachable(relation, values[from]).has(values[to])
    :before(inner) => past.satisfies_since(past, inner, values)
    :same(left, right) => values[left] == values[right]
    :negation(inner) => not @satisfies_since(past, inner, values)
    :all_of(parts) => parts.all(part => @satisfies_since(past, part, values))
    :any_of(options) => options.any(option => @satisfies_since(past, option, values))
    :equivalent(left, right) =>
      @satisfies_since(past, left, values) == @satisfies_since(past, right, values)
    :quantified(quantifier, body) => {
      var count = 0
      for choice in choices(quantifier.variables, @sizes) {
        invariant every state: State, earlier: State {
          done = _rest.done()
          if @stands_for(state) and past.stands_for(earlier) {
            count == done.count(each => state.satisfies_since(earlier, body, values + each))
          }
        }

        if @satisfies_since(past, body, values + choice) { count += 1 }
      }

      quantifier.at_least <= count <= (quantifier.at_most else count)
    }
  }
}

// Returns whoever is one or more rows away from `start`.
fn World.reachable(self, relation: RelationId, start: Individual) -> Set<Individual> {
  claim every state: State, to: Individual {
    if @stands_for(state) { result.has(to) == state.has_chain(relation, start, to) }
  }

  links = @tables[relation]
  var reached = Set<Individual>(), waiting: List<Individual> = [start]
  while waiting.pop() is some(from) {
    invariant every each in waiting { each == start or reached.has(each) }
    invariant every state: State, to: Individual {
      if @stands_for(state) and reached.has(to) { state.has_chain(relation, start, to) }
    }

    invariant every a: Individual, b: Individual {
      if (a == start or reached.has(a)) and lists(@tables, link(relation, a, b)) {
        reached.has(b) or waiting.has(a)
      }
    }

    for row in links {
      invariant from == start or reached.has(from)
      invariant every each in waiting { each == start or reached.has(each) }
      invariant every state: State, to: Individual {
        if @stands_for(state) and reached.has(to) { state.has_chain(relation, start, to) }
      }

      invariant every a: Individual, b: Individual {
        if (a == start or reached.has(a)) and lists(@tables, link(relation, a, b)) {
          reached.has(b) or waiting.has(a) or (a == from and _rest.has([a, b]))
        }
      }

      [first, to] = row else continue
      prove lists(@tables, link(relation, first, to))
      prove every state: State {
        if @stands_for(state) and first == from { state.has_chain(relation, start, to) }
      } by {
        chains_grow(state, relation, start)
      }

      if first == from and reached.add(to) { waiting.push(to) }
    }
  }

  prove every state: State, to: Individual {
    if @stands_for(state) and state.has_chain(relation, start, to) { reached.has(to) }
  } by {
    chains_stay_within(state, relation, start, each => reached.has(each))
  }

  reached
}

pub fn World.is_valid(self, rules: Rules) -> Bool {
  claim result == every condition in rules.conditions { @state().satisfies(condition.formula, []) }

  rules.conditions.all(condition => @satisfies(condition.formula, []))
}

pub fn World.permits(self, operation: Operation, arguments: [Individual]) -> Bool {
  claim result
    == every formula in operation.prerequisites { @state().satisfies(formula, arguments) }

  operation.prerequisites.all(formula => @satisfies(formula, arguments))
}

// Tests that this world could exist, meets every condition and permits the operation.
pub fn World.allows(self, rules: Rules, operation: Operation, arguments: [Individual]) -> Bool {
  require @tables.size == rules.relations.size
  claim result == @state().allows(rules, operation, arguments)

  if not @fits(arguments, operation.parameters) { return false }
  for relation, rows in @tables {
    invariant every fact in @state().facts {
      if fact.relation < relation {
        tuples.is_below(fact.row, bounds_for(rules.relations[fact.relation].columns, @sizes))
      }
    }

    for row in rows {
      prove @state().has(Fact { relation, row })
      if not @fits(row, rules.relations[relation].columns) { return false }
    }
  }

  @is_valid(rules) and @permits(operation, arguments)
}

// Tests that there's one individual for each variable, and that the world has them all.
fn World.fits(self, individuals: [Individual], variables: [Variable]) -> Bool {
  claim result == tuples.is_below(individuals, bounds_for(variables, @sizes))

  if individuals.size != variables.size { return false }
  for at, variable in variables {
    if individuals[at] >= @sizes[variable.kind] { return false }
  }

  true
}

// Returns the world that the operation leaves. Every change reads the world as it was before, and
// a row that's both removed and added stays.
pub fn World.updated(self, operation: Operation, arguments: [Individual]) -> World {
  claim result.sizes == @sizes and result.tables.size == @tables.size
  claim every state: State {
    if @stands_for(state) { result.stands_for(state.updated(operation, arguments)) }
  }

  // Relations that the operation doesn't mention stay exactly as they were.
  claim every relation in 0..@tables.size {
    if not operation.changes.any(change => change.relation == relation) {
      identical(result.tables[relation], @tables[relation])
    }
  }

  var tables = copy @tables
  for at, change in operation.changes {
    invariant every state: State, fact: Fact {
      is_removed = state.affects(:remove, operation.changes[..at], arguments, fact)
      if @stands_for(state) { lists(tables, fact) == (state.has(fact) and not is_removed) }
    }

    if change.effect == :remove {
      tables[change.relation].remove_all(@rows_of(change, arguments))
    }
  }

  spec kept = tables
  for at, change in operation.changes {
    invariant every state: State, fact: Fact {
      is_added = state.affects(:add, operation.changes[..at], arguments, fact)
      if @stands_for(state) { lists(tables, fact) == (lists(kept, fact) or is_added) }
    }

    if change.effect == :add { tables[change.relation].add_all(@rows_of(change, arguments)) }
  }

  World { sizes: @sizes, tables }
}

pub fn World.is_changed_by(self, operation: Operation, arguments: [Individual]) -> Bool {
  claim result == @state().is_changed_by(operation, arguments)

  after = @updated(operation, arguments)
  prove every relation, rows in @tables {
    (every row in rows { @state().has(Fact { relation, row }) })
      and every row in after.tables[relation] {
        @state().updated(operation, arguments).has(Fact { relation, row })
      }
  }

  after.tables != @tables
}

fn World.rows_of(self, change: Change, arguments: [Individual]) -> Set<Row> {
  claim every state: State, fact: Fact {
    if @stands_for(state) {
      state.selects(change, arguments, fact)
        == (fact.relation == change.relation and result.has(fact.row))
    }
  }

  var rows = Set<Row>()
  for choice in choices(change.variables, @sizes) {
    invariant every state: State, fact: Fact {
      if @stands_for(state) {
        (fact.relation == change.relation and rows.has(fact.row))
          == any each in _rest.done() { state.selects_by(change, arguments + each, fact) }
      }
    }

    values = arguments + choice
    if @satisfies(change.filter, values) { rows.add(change.arguments.map(slot => values[slot])) }
  }

  rows
}
