// Formulas can't name an individual, so two worlds that differ only in who has which number behave
// alike. This module puts such worlds in order, so that the search can skip most of them. It only
// renames bystanders, who are the individuals that aren't among the operation's arguments.
part proofs/renamings

import ./arguments { unused_from, used_up_to }
import ./circuit { Circuit, Wire, all_high, high }
import ./clauses { Setting, opposite }
import ./grounding { OpenWorld, Table, shows_rows, wire_of }
import ./kinds { is_well_kinded, operation_fits }
import ./meaning { Attempt, Fact, State }
import ./rules { Operation, RelationId, Rules, Variable }
import ./swaps { Swap, fact_turns_back, is_matched, no_rule_notices }
import ./terms { Term, values_of }
import ./world { Individual }

// Read a world as a binary number, with a digit for each possible row. Returns a wire that's high
// if no swap of two neighboring bystanders makes that number larger. Among the renamings of a
// world, the largest always passes, and most of the others don't.
pub fn in_standard_order(
  edit circuit: Circuit,
  rules: Rules,
  world: OpenWorld,
  parameters: [Variable],
  arguments: [Term],
) -> Wire {
  claim circuit.extends(old circuit)
  claim every state: State, setting: Setting {
    if circuit.agrees(setting)
        and is_largest_in(world, state, setting, rules, parameters, values_of(arguments, setting)) {
      setting.is_true(result)
    }
  }

  var wires = List<Wire>()
  for kind, size in world.population.most {
    invariant every state: State, setting: Setting {
      if circuit.agrees(setting)
          and is_largest_in(
            world,
            state,
            setting,
            rules,
            parameters,
            values_of(arguments, setting),
          ) {
        all_high(wires, setting)
      }
    }

    for second in 1..size {
      moves_an_argument = used_up_to(edit circuit, kind, second, parameters, arguments)
      if moves_an_argument == high { continue }

      swap = Swap { kind, first: second - 1, second }
      is_in_order = is_at_least(edit circuit, digits_moved_by(swap, rules, world))
      is_absent = opposite(world.population.has(kind, second))
      wires.push(circuit.any_of([moves_an_argument, is_absent, is_in_order]))
    }
  }

  circuit.all_of(wires)
}

// Returns each pair of digits that the swap exchanges, from the most significant.
fn digits_moved_by(swap: Swap, rules: Rules, world: OpenWorld) -> List<(Wire, Wire)> {
  claim every state: State, setting: Setting {
    if shows_rows(world.tables, state, setting) {
      compare_pairs(result, setting)
        == compare(facts_of(world.tables), state, swap.on_state(state, rules.relations))
    }
  }

  var pairs = List<(Wire, Wire)>()
  for relation, rows in world.tables {
    spec earlier = facts_of(world.tables[..relation])

    for at in 0..rows.size {
      spec so_far = earlier + facts_in(relation, rows)[..at]

      invariant every state: State, setting: Setting {
        if shows_rows(world.tables, state, setting) {
          compare_pairs(pairs, setting)
            == compare(so_far, state, swap.on_state(state, rules.relations))
        }
      }

      row = rows.key_at(at)
      renamed = swap.applied_to(row, rules.relations[relation].columns)
      spec before = pairs
      if renamed != row and at < position_of(rows, renamed) {
        pairs.push((wire_of(rows, row), wire_of(rows, renamed)))
      }

      spec fact = Fact { relation, row }
      spec moved = Fact { relation, row: renamed }
      prove swap.on_fact(fact, rules.relations) == moved
      proof fact_turns_back(swap, fact, rules.relations)
      prove pairs.size > before.size or moved == fact or so_far.has(moved)
      prove every state: State, setting: Setting {
        other = swap.on_state(state, rules.relations)
        if shows_rows(world.tables, state, setting) {
          compare_pairs(pairs, setting) == compare(so_far + [fact], state, other)
        }
      } by {
        prove swap.on_state(state, rules.relations).has(fact) == state.has(moved)
        prove swap.on_state(state, rules.relations).has(moved) == state.has(fact)
      }
    }
  }

  pairs
}

fn position_of(rows: Table, row: [Individual]) -> Int {
  rows.position(row) else panic("a table has every row of the right kinds")
}

// Compares the number that the pairs' first digits make with the one that their second digits do.
fn is_at_least(edit circuit: Circuit, pairs: [(Wire, Wire)]) -> Wire {
  claim circuit.extends(old circuit)
  claim every setting: Setting {
    if circuit.agrees(setting) {
      setting.is_true(result) == (compare_pairs(pairs, setting) >= 0)
    }
  }

  var rest = high
  for at, (left, right) in reverse pairs {
    invariant every setting: Setting {
      if circuit.agrees(setting) and compare_pairs(pairs[..at], setting) == 0 {
        setting.is_true(rest) == (compare_pairs(pairs, setting) >= 0)
      }
    }

    is_greater = circuit.all_of([left, opposite(right)])
    is_not_less = circuit.any_of([left, opposite(right)])
    is_settled = circuit.any_of([is_greater, rest])
    rest = circuit.all_of([is_not_less, is_settled])
  }

  rest
}
