// What formulas and operations mean, worked out in the plainest way on one complete world.
// The search has its own, faster account of them, and this one is what checks it.
import ./rules { Change, Formula, Operation, RelationId, Rules, Variable }
import ./tuples

// The individuals of each kind are numbered from 0.
pub type Individual = Size
pub type Row = List<Individual>

// `sizes` has the number of individuals of each kind, and `tables` has the rows of each relation.
pub data World { sizes: List<Size>, tables: List<Set<Row>> }

// Returns every way to choose an individual for each variable.
pub fn choices(variables: [Variable], sizes: [Size]) -> tuples.Tuples {
  tuples.below(variables.map(variable => sizes[variable.kind]))
}

// `values` has an individual for each variable that's in scope.
pub fn World.satisfies(self, formula: Formula, values: [Individual]) -> Bool {
  match formula {
    :fact(relation, arguments) => @tables[relation].has(arguments.map(slot => values[slot]))
    :chain(relation, from, to) => @reachable(relation, values[from]).has(values[to])
    :same(left, right) => values[left] == values[right]
    :negation(inner) => not @satisfies(inner, values)
    :all_of(parts) => parts.all(part => @satisfies(part, values))
    :any_of(options) => options.any(option => @satisfies(option, values))
    :equivalent(left, right) => @satisfies(left, values) == @satisfies(right, values)
    :quantified(quantifier, body) => {
      var count = 0
      for choice in choices(quantifier.variables, @sizes) {
        if @satisfies(body, values + choice) { count += 1 }
      }

      quantifier.at_least <= count <= (quantifier.at_most else count)
    }
  }
}

// Returns whoever is one or more rows away from `start`.
fn World.reachable(self, relation: RelationId, start: Individual) -> Set<Individual> {
  var reached = Set<Individual>(), waiting: List<Individual> = [start]
  while waiting.pop() is some(from) {
    for row in @tables[relation] {
      if row[0] == from and reached.add(row[1]) { waiting.push(row[1]) }
    }
  }

  reached
}

pub fn World.is_valid(self, rules: Rules) -> Bool {
  claim result == every condition in rules.conditions { @satisfies(condition.formula, []) }

  rules.conditions.all(condition => @satisfies(condition.formula, []))
}

pub fn World.permits(self, operation: Operation, arguments: [Individual]) -> Bool {
  claim result == every formula in operation.prerequisites { @satisfies(formula, arguments) }

  operation.prerequisites.all(formula => @satisfies(formula, arguments))
}

// Returns the world that the operation leaves. Every change reads the world as it was before, and
// a row that's both removed and added stays.
pub fn World.updated(self, operation: Operation, arguments: [Individual]) -> World {
  claim result.sizes == @sizes and result.tables.size == @tables.size

  // Relations that the operation doesn't mention stay exactly as they were.
  claim every relation in 0..@tables.size {
    if not operation.changes.any(change => change.relation == relation) {
      identical(result.tables[relation], @tables[relation])
    }
  }

  var tables = copy @tables
  for change in operation.changes {
    if change.effect == :remove {
      tables[change.relation].remove_all(@rows_of(change, arguments))
    }
  }

  for change in operation.changes {
    if change.effect == :add { tables[change.relation].add_all(@rows_of(change, arguments)) }
  }

  World { sizes: @sizes, tables }
}

fn World.rows_of(self, change: Change, arguments: [Individual]) -> Set<Row> {
  var rows = Set<Row>()
  for choice in choices(change.variables, @sizes) {
    values = arguments + choice
    if @satisfies(change.filter, values) { rows.add(change.arguments.map(slot => values[slot])) }
  }

  rows
}
