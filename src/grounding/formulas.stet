// Turns a formula into a wire that's high in just the worlds that satisfy it.
part of grounding

// Returns a wire that's high if the table has the row that the terms in these slots make.
fn look_up(edit circuit: Circuit, rows: Table, slots: [Slot], terms: [Term]) -> Wire {
  claim circuit.extends(old circuit)
  claim every setting: Setting {
    if circuit.agrees(setting) {
      setting.is_true(result) == is_on(rows, row_at(slots, terms, setting), setting)
    }
  }

  candidates = possible_rows(slots, terms)
  if candidates is [only] { return wire_of(rows, only) }

  var wires = List<Wire>()
  for done, row in candidates {
    invariant every setting: Setting {
      named = row_at(slots, terms, setting)
      if circuit.agrees(setting) {
        (any wire in wires { setting.is_true(wire) })
          == (candidates[..done].has(named) and is_on(rows, named, setting))
      }
    }

    is_named = is_row(edit circuit, slots, terms, row)
    wires.push(circuit.all_of([is_named, wire_of(rows, row)]))
  }

  circuit.any_of(wires)
}

fn are_same(edit circuit: Circuit, left: Slot, right: Slot, terms: [Term]) -> Wire {
  claim circuit.extends(old circuit)
  claim every setting: Setting {
    values = values_of(terms, setting)
    if circuit.agrees(setting) {
      setting.is_true(result) == (value_at(values, left) == value_at(values, right))
    }
  }

  var wires = List<Wire>()
  pairs = possible_rows([left, right], terms)
  for done, pair in pairs {
    invariant every setting: Setting {
      named = row_at([left, right], terms, setting)
      if circuit.agrees(setting) {
        (any wire in wires { setting.is_true(wire) })
          == (pairs[..done].has(named) and named[0] == named[1])
      }
    }

    if pair[0] == pair[1] { wires.push(is_row(edit circuit, [left, right], terms, pair)) }
  }

  circuit.any_of(wires)
}

// Returns a wire that's high in just the worlds that satisfy the formula.
pub fn OpenWorld.ground(edit self, edit circuit: Circuit, formula: Formula, terms: [Term]) -> Wire {
  claim circuit.extends(old circuit) and @extends(old self, circuit)
  claim every state: State, earlier: State, setting: Setting {
    if circuit.agrees(setting) and (old self).shows_since(earlier, state, setting) {
      setting.is_true(result) == state.satisfies_since(earlier, formula, values_of(terms, setting))
    }
  }

  match formula {
    :fact(relation, slots) => look_up(edit circuit, @tables[relation], slots, terms)
    :chain(relation, from, to) => {
      chains = @chains.get_or_insert_by(relation, () => closure(edit circuit, @tables, relation))
      look_up(edit circuit, chains, [from, to], terms)
    }
    :before(inner) => {
      edit origin = @origin else panic("only a promise reads the state before")
      origin.ground(edit circuit, inner, terms)
    }
    :same(left, right) => are_same(edit circuit, left, right, terms)
    :negation(inner) => opposite(@ground(edit circuit, inner, terms))
    :all_of(parts) => @ground_all(edit circuit, parts, terms)
    :any_of(options) => {
      wires = @ground_each(edit circuit, options, terms)
      circuit.any_of(wires)
    }
    :equivalent(left, right) => {
      left_wire = @ground(edit circuit, left, terms)
      right_wire = @ground(edit circuit, right, terms)
      circuit.equivalent(left_wire, right_wire)
    }
    :quantified(quantifier, body) => {
      wires = @ground_for_each_choice(edit circuit, quantifier.variables, body, terms)
      baseline = @baseline(edit circuit, quantifier, body, terms)
      count_fits(edit circuit, quantifier, wires, baseline else wires)
    }
  }
}

pub fn OpenWorld.ground_all(
  edit self,
  edit circuit: Circuit,
  formulas: [Formula],
  terms: [Term],
) -> Wire {
  claim circuit.extends(old circuit) and @extends(old self, circuit)
  claim every state: State, earlier: State, setting: Setting {
    if circuit.agrees(setting) and (old self).shows_since(earlier, state, setting) {
      setting.is_true(result) == every formula in formulas {
        state.satisfies_since(earlier, formula, values_of(terms, setting))
      }
    }
  }

  wires = @ground_each(edit circuit, formulas, terms)
  circuit.all_of(wires)
}

pub fn OpenWorld.ground_each(
  edit self,
  edit circuit: Circuit,
  formulas: [Formula],
  terms: [Term],
) -> List<Wire> {
  claim result.size == formulas.size
  claim circuit.extends(old circuit) and @extends(old self, circuit)
  claim every state: State, earlier: State, setting: Setting {
    if circuit.agrees(setting) and (old self).shows_since(earlier, state, setting) {
      every at, formula in formulas {
        setting.is_true(result[at])
          == state.satisfies_since(earlier, formula, values_of(terms, setting))
      }
    }
  }

  var wires = List<Wire>()
  for done, formula in formulas {
    invariant wires.size == done

    wires.push(@ground(edit circuit, formula, terms))
  }

  wires
}

fn OpenWorld.ground_for_each_choice(
  edit self,
  edit circuit: Circuit,
  variables: [Variable],
  body: Formula,
  terms: [Term],
) -> List<Wire> {
  claim circuit.extends(old circuit) and @extends(old self, circuit)
  claim every state: State, earlier: State, setting: Setting {
    if circuit.agrees(setting) and (old self).shows_since(earlier, state, setting) {
      count_high(result, setting) == state.choices(variables)
        .count(choice => state.satisfies_since(earlier, body, values_of(terms, setting) + choice))
    }
  }

  var wires = List<Wire>()
  for choice in choices(variables, @population.most) {
    invariant circuit.extends(old circuit) and @extends(old self, circuit)
    invariant every state: State, earlier: State, setting: Setting {
      if circuit.agrees(setting) and (old self).shows_since(earlier, state, setting) {
        count_high(wires, setting) == _rest.done().count(
          each => state.choices(variables).has(each)
            and state.satisfies_since(earlier, body, values_of(terms, setting) + each)
        )
      }
    }

    wires.push(@ground_choice(edit circuit, variables, choice, body, terms))
  }

  prove every state: State, earlier: State, setting: Setting {
    if circuit.agrees(setting) and (old self).shows_since(earlier, state, setting) {
      count_high(wires, setting) == state.choices(variables)
        .count(choice => state.satisfies_since(earlier, body, values_of(terms, setting) + choice))
    }
  } by {
    counts_within(
      bounds_for(variables, state.sizes),
      bounds_for(variables, @population.most),
      choice => state.satisfies_since(earlier, body, values_of(terms, setting) + choice),
    )
  }

  wires
}

// Returns a wire that's high if everyone in the choice exists, and it satisfies the formula.
fn OpenWorld.ground_choice(
  edit self,
  edit circuit: Circuit,
  variables: [Variable],
  choice: [Individual],
  formula: Formula,
  terms: [Term],
) -> Wire {
  claim circuit.extends(old circuit) and @extends(old self, circuit)
  claim every state: State, earlier: State, setting: Setting {
    if circuit.agrees(setting) and (old self).shows_since(earlier, state, setting) {
      setting.is_true(result)
        == (state.choices(variables).has(choice)
          and state.satisfies_since(earlier, formula, values_of(terms, setting) + choice))
    }
  }

  all_exist = @population.has_each(edit circuit, variables, choice)
  holds = @ground(edit circuit, formula, with_known(terms, choice))
  circuit.all_of([all_exist, holds])
}

// Returns the wires that the quantifier would have counted before the operation, if it pays to
// count from those. That only affects how long the solver takes.
fn OpenWorld.baseline(
  edit self,
  edit circuit: Circuit,
  quantifier: Quantifier,
  body: Formula,
  terms: [Term],
) -> List<Wire>? {
  claim circuit.extends(old circuit) and @extends(old self, circuit)

  // `all`, `some` and `no` are each one gate, with no count.
  is_count = quantifier.at_least > 1 or (quantifier.at_most is some(most) and most > 0)
  if not is_count or reads_before(body) { return none }

  edit origin = @origin else return none
  origin.ground_for_each_choice(edit circuit, quantifier.variables, body, terms)
}

fn reads_before(formula: Formula) -> Bool {
  match formula {
    :fact(_, _) | :chain(_, _, _) | :same(_, _) => false
    :before(_) => true
    :negation(inner) | :quantified(_, inner) => reads_before(inner)
    :all_of(parts) | :any_of(parts) => parts.any(part => reads_before(part))
    :equivalent(left, right) => reads_before(left) or reads_before(right)
  }
}

fn count_fits(
  edit circuit: Circuit,
  quantifier: Quantifier,
  wires: [Wire],
  baseline: [Wire],
) -> Wire {
  claim circuit.extends(old circuit)
  claim every setting: Setting {
    if circuit.agrees(setting) {
      setting.is_true(result) == admits(quantifier, count_high(wires, setting))
    }
  }

  enough = circuit.at_least_since(quantifier.at_least, wires, baseline)
  most = quantifier.at_most else return enough
  if most >= wires.size { return enough }
  too_many = circuit.at_least_since(most + 1, wires, baseline)
  circuit.all_of([enough, opposite(too_many)])
}
