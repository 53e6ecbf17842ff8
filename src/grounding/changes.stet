// Works out the world that an operation leaves, and whether any row of it has changed.
part of grounding

// Returns the world that the operation leaves. A row that it doesn't touch keeps its wire.
pub fn OpenWorld.updated(
  edit self,
  edit circuit: Circuit,
  operation: Operation,
  arguments: [Term],
) -> OpenWorld {
  claim circuit.extends(old circuit) and @extends(old self, circuit)
  claim every state: State, setting: Setting {
    if circuit.agrees(setting) and (old self).shows(state, setting) {
      result.shows_since(state, state.updated(operation, values_of(arguments, setting)), setting)
    }
  }

  var tables = copy @tables
  @apply_all(edit circuit, edit tables, :remove, operation.changes, arguments)
  @apply_all(edit circuit, edit tables, :add, operation.changes, arguments)
  OpenWorld { population: @population, tables, origin: Box.of(self) }
}

// Returns a wire that's high if either world has a row that the other lacks.
pub fn OpenWorld.differs_from(self, edit circuit: Circuit, other: OpenWorld) -> Wire {
  claim circuit.extends(old circuit)
  claim every state: State, other_state: State, setting: Setting, fact: Fact {
    if circuit.agrees(setting)
        and shows_rows(@tables, state, setting)
        and shows_rows(other.tables, other_state, setting)
        and state.has(fact) != other_state.has(fact) {
      setting.is_true(result)
    }
  }

  only_here = has_extra_row(edit circuit, @tables, other.tables)
  only_there = has_extra_row(edit circuit, other.tables, @tables)
  circuit.any_of([only_here, only_there])
}

// Returns a wire that's high if the tables have a row that the others lack.
fn has_extra_row(edit circuit: Circuit, tables: [Table], others: [Table]) -> Wire {
  claim circuit.extends(old circuit)
  claim every setting: Setting, fact: Fact {
    if circuit.agrees(setting)
        and lists(tables, fact, setting)
        and not lists(others, fact, setting) {
      setting.is_true(result)
    }
  }

  var wires = List<Wire>()
  for relation, rows in tables {
    for row, is_there in rows {
      invariant every setting: Setting, fact: Fact {
        is_extra = lists(tables, fact, setting) and not lists(others, fact, setting)
        is_done =
          fact.relation < relation or (fact.relation == relation and not _rest.has(fact.row))
        if circuit.agrees(setting) and is_extra and is_done {
          any wire in wires { setting.is_true(wire) }
        }
      }

      wires.push(circuit.all_of([is_there, opposite(wire_of(others[relation], row))]))
    }
  }

  circuit.any_of(wires)
}

// Makes those of the changes that have this effect.
fn OpenWorld.apply_all(
  edit self,
  edit circuit: Circuit,
  edit tables: List<Table>,
  effect: Effect,
  changes: [Change],
  arguments: [Term],
) {
  claim circuit.extends(old circuit) and @extends(old self, circuit)
  claim every state: State, setting: Setting, fact: Fact {
    if circuit.agrees(setting) and (old self).shows(state, setting) {
      lists(tables, fact, setting)
        == if state.affects(effect, changes, values_of(arguments, setting), fact) {
          effect == :add
        } else {
          lists(old tables, fact, setting)
        }
    }
  }

  for change in changes {
    if change.effect == effect { @apply(edit circuit, edit tables, change, arguments) }
  }
}

fn OpenWorld.apply(
  edit self,
  edit circuit: Circuit,
  edit tables: List<Table>,
  change: Change,
  arguments: [Term],
) {
  claim circuit.extends(old circuit) and @extends(old self, circuit)
  claim every state: State, setting: Setting, fact: Fact {
    if circuit.agrees(setting) and (old self).shows(state, setting) {
      lists(tables, fact, setting)
        == if state.selects(change, values_of(arguments, setting), fact) {
          change.effect == :add
        } else {
          lists(old tables, fact, setting)
        }
    }
  }

  for choice in choices(change.variables, @population.most) {
    invariant circuit.extends(old circuit) and @extends(old self, circuit)
    invariant every state: State, setting: Setting, fact: Fact {
      if circuit.agrees(setting) and (old self).shows(state, setting) {
        is_selected = any each in _rest.done() {
          state.choices(change.variables).has(each)
            and state.selects_by(change, values_of(arguments, setting) + each, fact)
        }

        lists(tables, fact, setting)
          == if is_selected { change.effect == :add } else { lists(old tables, fact, setting) }
      }
    }

    applies = @ground_choice(edit circuit, change.variables, choice, change.filter, arguments)
    terms = with_known(arguments, choice)
    apply_once(edit circuit, edit tables, change, terms, applies)
  }

  prove every state: State, setting: Setting {
    if (old self).shows(state, setting) {
      every each in state.choices(change.variables) {
        is_below(each, bounds_for(change.variables, @population.most))
          and all_below(bounds_for(change.variables, @population.most)).has(each)
      }
    }
  }
}

// Adds or removes the row that the change names, where `applies` is high.
fn apply_once(
  edit circuit: Circuit,
  edit tables: List<Table>,
  change: Change,
  terms: [Term],
  applies: Wire,
) {
  claim circuit.extends(old circuit)
  claim every setting: Setting, fact: Fact {
    is_named =
      fact.relation == change.relation and fact.row == row_at(change.arguments, terms, setting)
    if circuit.agrees(setting) {
      lists(tables, fact, setting)
        == if setting.is_true(applies) and is_named {
          change.effect == :add
        } else {
          lists(old tables, fact, setting)
        }
    }
  }

  rows = possible_rows(change.arguments, terms)
  for done, row in rows {
    invariant every setting: Setting, fact: Fact {
      named = row_at(change.arguments, terms, setting)
      is_done = fact.relation == change.relation and fact.row == named and rows[..done].has(named)
      if circuit.agrees(setting) {
        lists(tables, fact, setting)
          == if setting.is_true(applies) and is_done {
            change.effect == :add
          } else {
            lists(old tables, fact, setting)
          }
      }
    }

    is_named = is_row(edit circuit, change.arguments, terms, row)
    is_affected = circuit.all_of([applies, is_named])
    was_there = wire_of(tables[change.relation], row)
    is_there = match change.effect {
      :remove => circuit.all_of([was_there, opposite(is_affected)])
      :add => circuit.any_of([was_there, is_affected])
    }

    spec before = tables
    tables[change.relation][row] = is_there
    prove every setting: Setting, fact: Fact {
      lists(tables, fact, setting)
        == if fact.relation == change.relation and fact.row == row {
          setting.is_true(is_there)
        } else {
          lists(before, fact, setting)
        }
    }
  }
}
