part of grounding

// Every row that the relations could hold, in the order of a circuit's inputs.
pub spec fn possible_facts(relations: [Relation], sizes: [Size]) -> [Fact] {
  claim every fact: Fact {
    result.has(fact)
      == (fact.relation < relations.size
        and is_below(fact.row, bounds_for(relations[fact.relation].columns, sizes)))
  }

  last = relations.last() else return []
  rows = all_below(bounds_for(last.columns, sizes))
  possible_facts(relations[..relations.size - 1], sizes) + as_facts(relations.size - 1, rows)
}

pub spec fn as_facts(relation: RelationId, rows: [Row]) -> [Fact] {
  claim every fact: Fact {
    result.has(fact) == (fact.relation == relation and rows.has(fact.row))
  }

  rows.map(row => Fact { relation, row })
}

// Whether each input after those skipped is high just if the state has the fact in that position.
pub spec fn inputs_match(skipped: Int, facts: [Fact], state: State, setting: Setting) -> Bool {
  every at, fact in facts { setting.is_true(2 * (1 + skipped + at)) == state.has(fact) }
}
