// Works out which individuals a chain of rows links, for formulas such as `parent+(a, b)`.
part of grounding

// Warshall's algorithm: each round also allows chains that pass through one more individual.
// An operation's arguments have the lowest numbers, so they go last. The closures from before and
// after it then share the gates of the earlier rounds, which makes them far easier to compare.
fn closure(edit circuit: Circuit, tables: [Table], relation: RelationId) -> Table {
  claim circuit.extends(old circuit)
  claim every state: State, setting: Setting {
    if circuit.agrees(setting) and shows_rows(tables, state, setting) {
      shows_chains(result, relation, state, setting)
    }
  }

  var chains = copy tables[relation]
  count = chains.size.isqrt()

  // The proof leaves it to this test that the rounds reach everyone.
  if chains.any((row, _) => row.any(individual => individual >= count)) {
    panic("a chain's table is a square")
  }

  for middle in reverse 0..count {
    invariant every state: State, setting: Setting {
      if circuit.agrees(setting) and shows_rows(tables, state, setting) {
        is_part_way(chains, relation, middle, count, state, setting)
      }
    }

    spec before = chains
    pass_through(edit circuit, edit chains, middle, count)
    prove every state: State, setting: Setting {
      if circuit.agrees(setting) and shows_rows(tables, state, setting) {
        is_part_way(chains, relation, middle, count, state, setting)
      }
    } by {
      one_more_round(before, chains, relation, middle, count, state, setting)
    }
  }

  prove every state: State, setting: Setting {
    if circuit.agrees(setting) and shows_rows(tables, state, setting) {
      shows_chains(chains, relation, state, setting)
    }
  } by {
    the_last_round_ends_it(chains, relation, count, state, setting)
  }

  chains
}

// Adds the chains that go from someone to `middle`, and on from there.
fn pass_through(edit circuit: Circuit, edit chains: Table, middle: Individual, count: Size) {
  claim circuit.extends(old circuit)
  claim every setting: Setting {
    if circuit.agrees(setting) {
      has_passed(old chains, chains, middle, count, (count, 0), setting)
    }
  }

  for from in 0..count {
    for to in 0..count {
      invariant every setting: Setting {
        if circuit.agrees(setting) {
          has_passed(old chains, chains, middle, count, (from, to), setting)
        }
      }

      through = circuit.all_of([wire_of(chains, [from, middle]), wire_of(chains, [middle, to])])
      either = circuit.any_of([wire_of(chains, [from, to]), through])
      spec before = chains
      chains[[from, to]] = either
      prove every a: Individual, b: Individual {
        chains.get([a, b]) == if a == from and b == to { some(either) } else { before.get([a, b]) }
      }

      prove every setting: Setting {
        if circuit.agrees(setting) {
          has_passed(old chains, chains, middle, count, (from, to + 1), setting)
        }
      } by {
        one_more_pair(old chains, before, chains, middle, count, from, to, setting)
      }
    }
  }
}

// Takes over the closures that were worked out for this world while it was the later one's origin,
// so that they needn't be worked out again.
pub fn OpenWorld.keep_chains_from(edit self, take later: OpenWorld) {
  claim identical(@population, old @population) and identical(@tables, old @tables)
  claim every state: State, updated: State, setting: Setting {
    if (old self).shows(state, setting) and (old later).shows_since(state, updated, setting) {
      @shows(state, setting)
    }
  }

  if take later.origin is some(origin) { @chains = origin.chains }
}
