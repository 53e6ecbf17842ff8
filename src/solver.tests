import random
import ./clauses { opposite, positive }

fn is_satisfiable_by_trying_all(variable_count: Size, given: [Clause]) -> Bool {
  for bits in 0..(1 << variable_count) {
    if given.all(clause => clause.any(literal => ((bits >> (literal / 2)) & 1) != literal % 2)) {
      return true
    }
  }

  false
}

// Each pigeon is in some hole, and no two share one.
fn pigeonholes(pigeons: Size, holes: Size) -> List<Clause> {
  var given = List<Clause>()
  for pigeon in 0..pigeons {
    given.push(List.filled_by(holes, hole => positive(pigeon * holes + hole)))
    for other in 0..pigeon {
      for hole in 0..holes {
        given.push([pigeon, other].map(each => opposite(positive(each * holes + hole))))
      }
    }
  }

  given
}

type SmallLiteral = Int where 0 <= it < 8

test "agrees with trying everything, on empty, repeated and opposite literals" (
  drawn: List<List<SmallLiteral>>,
) {
  given: List<Clause> = drawn.map(clause => clause.map(literal => Size(literal)))
  expect (solve(4, given) is not none) == is_satisfiable_by_trying_all(4, given)
}

test "agrees with trying everything, where about half the problems have a solution" (seed: u32) {
  var rng = random.new(seed)
  given: List<Clause> = List.filled_by(46, _ => List.filled_by(3, _ => Size(rng.below(20))))
  expect (solve(10, given) is not none) == is_satisfiable_by_trying_all(10, given)
}

test "pigeons fit only if there are enough holes" {
  expect solve(49, pigeonholes(7, 7)) is not none
  expect solve(42, pigeonholes(7, 6)) is none
}

expect solve(0, []) is not none
expect solve(0, [[]]) is none

test "a long search forgets clauses, and its steps still check" {
  set_time_limit(120s)
  given = pigeonholes(8, 7)
  var learner = Learner(56, given)
  loop {
    match learner.next_step() {
      :forgot(_) => break
      :learned(clause, _) => expect not clause.is_empty()
      :satisfied(_) => panic("eight pigeons don't fit")
    }
  }

  expect solve(56, given) is none
}
