// Boolean clauses, and the proved test of whether one follows from others.

// Variable v is the literal 2v, and its opposite is 2v + 1.
pub type Literal = Size

// A clause holds if at least one of its literals is true.
pub type Clause = List<Literal>

pub fn positive(variable: Size) -> Literal { 2 * variable }
pub fn variable_of(literal: Literal) -> Size { literal / 2 }
pub fn is_positive(literal: Literal) -> Bool { literal % 2 == 0 }

pub fn opposite(literal: Literal) -> Literal {
  if is_positive(literal) { literal + 1 } else { literal - 1 }
}

// `values` says which variables are true. Those past its end are false.
pub fn is_true(literal: Literal, values: [Bool]) -> Bool {
  (values.get(variable_of(literal)) == true) == is_positive(literal)
}

pub spec fn holds(clause: [Literal], values: [Bool]) -> Bool {
  any literal in clause { is_true(literal, values) }
}

pub spec fn all_hold(clauses: [Clause], values: [Bool]) -> Bool {
  every clause in clauses { holds(clause, values) }
}

// Supposes that `conclusion` is false, and goes through the known clauses at the positions in
// `reasons`. Each has to force its one remaining literal, until one has none left.
pub fn follows(conclusion: [Literal], known: [Clause], reasons: [Size]) -> Bool {
  claim every values: [Bool] {
    if result and all_hold(known, values) { holds(conclusion, values) }
  }

  var false_literals = Set.of(conclusion)
  for reason in reasons {
    invariant every values: [Bool] {
      if all_hold(known, values) and not holds(conclusion, values) {
        every literal in false_literals { not is_true(literal, values) }
      }
    }

    clause = known[reason]
    forced = clause.first_where(literal => not false_literals.has(literal)) else return true
    if clause.any(literal => literal != forced and not false_literals.has(literal)) { return false }
    false_literals.add(opposite(forced))
  }

  false
}
