import ./parser
import ./world { Row }

const source = """
  relation parent(parent, child: Person)
  condition one_parent: all c: Person | at most 1 p: Person | parent(p, c)
  condition not_own_parent: no p: Person | parent(p, p)
  condition few_rows: at most 1 p, c: Person | parent(p, c)
  operation adopt(p, c: Person) \{ require p != c add parent(p, c) }
  """

fn adopt(arguments: List<Individual>, rows: List<Row>, condition: Size) -> Counterexample? {
  rules = parser.parse(source)
  before = World { sizes: [3], tables: [Set.of(rows)] }
  replay(rules, rules.operations[0], arguments, condition, before)
}

test "a real counterexample is accepted, and names who breaks the condition" {
  found = adopt([0, 1], [[2, 1]], 0) else panic("it's real")
  expect found.after.tables[0].keys().sorted() == [[0, 1], [2, 1]]
  expect found.culprits() is some((variables, choice))
    and variables[0].name == "c"
    and choice == [1]
}

test "a condition that counts has no single culprit" {
  expect adopt([0, 1], [[2, 1]], 2) is some(found) and found.culprits() is none
}

test "a false counterexample is refused" {
  expect adopt([0, 1], [[2, 1], [0, 2]], 0) is none  // Another condition is broken beforehand.
  expect adopt([1, 1], [[2, 1]], 0) is none          // The prerequisite isn't met.
  expect adopt([0, 1], [[2, 1]], 1) is none          // The named condition survives.
  expect adopt([0, 1], [[3, 1]], 2) is none          // A row names someone who doesn't exist.
  expect adopt([3, 1], [[2, 1]], 2) is none          // So does an argument.
  expect adopt([0], [[2, 1]], 2) is none             // An argument is missing.
}

test "a condition with no quantifier in front has no culprit" {
  rules = parser.parse(source + " condition childless: not parent(_, _)")
  before = World { sizes: [2], tables: [Set<Row>()] }
  expect replay(rules, rules.operations[0], [0, 1], 3, before) is some(found)
    and found.broken.statement.name == "childless"
    and found.culprits() is none
}

test "a promise is replayed on both states, and names who breaks it" {
  rules = parser.parse("""
    relation alive(person: Person)
    promise nobody_dies: all q: Person | before alive(q) implies alive(q)
    operation spare(p: Person) \{
      remove alive(q) for q: Person where q != p
      promise others_live: no q: Person | q != p and before alive(q) and not alive(q)
    }
    """)
  (operation, promise) = (rules.operations[0], each(0..2))
  crowd = World { sizes: [3], tables: [Set<Row>.of([[0], [2]])] }
  expect replay(rules, operation, [0], promise, crowd) is some(found)
    and found.culprits() is some((_, choice))
    and choice == [2]

  alone = World { sizes: [3], tables: [Set<Row>.of([[0]])] }
  expect replay(rules, operation, [0], promise, alone) is none
}
