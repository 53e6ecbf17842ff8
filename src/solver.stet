// Decides whether clauses can all hold. The learner proposes each step, and this checks it, so a
// slip in the learner can stop the program, but can't give a wrong answer.
import ./clauses { Clause, Setting, all_hold, follows, is_true }
import ./learner { Learner }

// Returns a value for each variable that makes every clause hold, or none if there are no such.
pub fn solve(variable_count: Size, take given: List<Clause>) -> List<Bool>? {
  claim if result is some(values) { all_hold(old given, Setting { values }) }
  claim if result is none {
    every setting: Setting { not all_hold(old given, setting) }
  }

  given_count = given.size
  var learner = Learner(variable_count, given), known = given
  loop {
    invariant given_count <= known.size and known[..given_count] == old given
    invariant every setting: Setting {
      if all_hold(old given, setting) { all_hold(known, setting) }
    }

    match take learner.next_step() {
      :satisfied(values) => {
        if not known[..given_count].all(clause => clause.any(literal => is_true(literal, values))) {
          panic("the learner's solution leaves a clause false")
        }

        return values
      }
      :learned(clause, reasons) => {
        if not follows(clause, known, reasons) { panic("a learned clause doesn't follow") }
        if clause.is_empty() { return none }
        known.push(clause)
      }
      :forgot(ids) => for id in ids {
        if id < given_count { panic("the learner forgot a given clause") }
        known[id] = always_true()
      }
    }
  }
}

// Takes the place of a forgotten clause, so that the others keep their numbers.
fn always_true() -> Clause { [0, 1] }
