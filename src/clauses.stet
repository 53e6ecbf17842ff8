// Boolean clauses, and the proved test of whether one follows from others.

// Variable v is the literal 2v, and its opposite is 2v + 1.
pub type Literal = Size

// A clause holds if at least one of its literals is true.
pub type Clause = List<Literal>

pub fn positive(variable: Size) -> Literal { 2 * variable }
pub fn variable_of(literal: Literal) -> Size { literal / 2 }
pub fn is_positive(literal: Literal) -> Bool { literal % 2 == 0 }

pub fn opposite(literal: Literal) -> Literal {
  if is_positive(literal) { literal + 1 } else { literal - 1 }
}

// `values` says which variables are true. Those past its end are false.
pub fn is_true(literal: Literal, values: [Bool]) -> Bool {
  (values.get(variable_of(literal)) == true) == is_positive(literal)
}

// The same for proofs, which may have any number of variables.
pub spec data Setting { values: List<Bool> }

pub spec fn Setting.is_true(self, literal: Int) -> Bool {
  (@values.get(literal / 2) == true) == (literal % 2 == 0)
}

pub spec fn holds(clause: [Literal], setting: Setting) -> Bool {
  any literal in clause { setting.is_true(literal) }
}

pub spec fn all_hold(clauses: [Clause], setting: Setting) -> Bool {
  every clause in clauses { holds(clause, setting) }
}

// Supposes that `conclusion` is false, and goes through the known clauses at the positions in
// `reasons`. Each has to force its one remaining literal, until one has none left.
pub fn follows(conclusion: [Literal], known: [Clause], reasons: [Size]) -> Bool {
  claim every setting: Setting {
    if result and all_hold(known, setting) { holds(conclusion, setting) }
  }

  var false_literals = Set.of(conclusion)
  for reason in reasons {
    invariant every setting: Setting {
      if all_hold(known, setting) and not holds(conclusion, setting) {
        every literal in false_literals { not setting.is_true(literal) }
      }
    }

    clause = known[reason]
    forced = clause.first_where(literal => not false_literals.has(literal)) else return true
    if clause.any(literal => literal != forced and not false_literals.has(literal)) { return false }
    false_literals.add(opposite(forced))
  }

  false
}
