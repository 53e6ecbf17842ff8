// What it means for rules to keep their kinds apart. The parser is proved to accept only such
// rules. Skipping renamings depends on it, since each kind is renamed by itself.
import ./rules { Change, Formula, Operation, Relation, RelationId, Rules, Slot, Variable }

pub spec fn is_well_kinded(rules: Rules) -> Bool {
  (every condition in rules.conditions { formula_fits(condition.formula, rules.relations, []) })
    and (every promise in rules.promises { formula_fits(promise.formula, rules.relations, []) })
    and every operation in rules.operations { operation_fits(operation, rules.relations) }
}

pub spec fn operation_fits(operation: Operation, relations: [Relation]) -> Bool {
  all_fit(operation.prerequisites, relations, operation.parameters)
    and (every promise in operation.promises {
      formula_fits(promise.formula, relations, operation.parameters)
    })
    and every change in operation.changes { change_fits(change, relations, operation.parameters) }
}

pub spec fn change_fits(change: Change, relations: [Relation], parameters: [Variable]) -> Bool {
  scope = parameters + change.variables
  row_fits(change.relation, change.arguments, relations, scope)
    and formula_fits(change.filter, relations, scope)
}

pub spec fn all_fit(formulas: [Formula], relations: [Relation], scope: [Variable]) -> Bool {
  every formula in formulas { formula_fits(formula, relations, scope) }
}

pub spec fn formula_fits(formula: Formula, relations: [Relation], scope: [Variable]) -> Bool {
  match formula {
    :fact(relation, slots) => row_fits(relation, slots, relations, scope)
    :chain(relation, from, to) =>
      row_fits(relation, [from, to], relations, scope) and are_alike(from, to, scope)
    :same(left, right) => are_alike(left, right, scope)
    :before(inner) | :negation(inner) => formula_fits(inner, relations, scope)
    :all_of(parts) => every part in parts { formula_fits(part, relations, scope) }
    :any_of(options) => every option in options { formula_fits(option, relations, scope) }
    :equivalent(left, right) =>
      formula_fits(left, relations, scope) and formula_fits(right, relations, scope)
    :quantified(quantifier, body) => formula_fits(body, relations, scope + quantifier.variables)
  }
}

pub spec fn row_fits(
  relation: RelationId,
  slots: [Slot],
  relations: [Relation],
  scope: [Variable],
) -> Bool {
  relation < relations.size and slots_fit(slots, relations[relation].columns, scope)
}

pub spec fn slots_fit(slots: [Slot], columns: [Variable], scope: [Variable]) -> Bool {
  slots.size == columns.size
    and every at, slot in slots { slot < scope.size and scope[slot].kind == columns[at].kind }
}

spec fn are_alike(left: Slot, right: Slot, scope: [Variable]) -> Bool {
  left < scope.size and right < scope.size and scope[left].kind == scope[right].kind
}

// Declaring another relation spoils nothing above it.
pub proof fn formula_still_fits(
  formula: Formula,
  relations: [Relation],
  added: Relation,
  scope: [Variable],
) {
  about formula_fits(formula, relations + [added], scope)
  claim if formula_fits(formula, relations, scope) {
    formula_fits(formula, relations + [added], scope)
  }

  if formula is :before(inner) | :negation(inner) {
    formula_still_fits(inner, relations, added, scope)
  }

  if formula is :all_of(parts) | :any_of(parts) {
    prove every part in parts {
      if formula_fits(part, relations, scope) { formula_fits(part, relations + [added], scope) }
    } by {
      formula_still_fits(part, relations, added, scope)
    }
  }

  if formula is :equivalent(left, right) {
    formula_still_fits(left, relations, added, scope)
    formula_still_fits(right, relations, added, scope)
  }

  if formula is :quantified(quantifier, body) {
    formula_still_fits(body, relations, added, scope + quantifier.variables)
  }
}
