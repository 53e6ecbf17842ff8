import ./parser

const declarations = """
  kind Address
  kind Passport
  relation alive(person: Person)
  relation lives_at(person: Person, address: Address)
  relation parent(parent, child: Person)

  """

fn rows(list: List<Row>) -> Set<Row> { Set.of(list) }

// Three generations, of whom the oldest has died. There are two addresses and no passports.
fn family() -> World {
  World {
    sizes: [3, 2, 0],
    tables: [rows([[1], [2]]), rows([[1, 0], [2, 0]]), rows([[0, 1], [1, 2]])],
  }
}

fn holds(formula: Str) -> Bool {
  family().is_valid(parser.parse("{declarations}condition c: {formula}"))
}

fn operation_with(changes: Str) -> Operation {
  parser.parse("{declarations}operation o(p: Person, to: Address) \{ {changes} }").operations[0]
}

// Runs an operation for the middle generation and the empty address.
fn after(changes: Str) -> World { family().updated(operation_with(changes), [1, 1]) }

fn changes_a_row(changes: Str) -> Bool { family().is_changed_by(operation_with(changes), [1, 1]) }

test holds {
  "all p: Person | alive(p)"                           => false
  "all p: Person | alive(p) iff lives_at(p, _)"        => true
  "all p: Person | alive(p) iff parent(p, _)"          => false
  "all p: Person | parent(_, p) implies alive(p)"      => true
  "all p: Person | alive(p) implies parent(p, _)"      => false
  "all p: Person | alive(p) implies parent(p, _) implies parent(_, p)" => true
  "some p: Person | alive(p) and parent(p, _)"         => true
  "no p: Person | not alive(p) or lives_at(p, _)"      => false
  "some h: Address | not lives_at(_, h)"               => true
  "at most 1 p: Person | alive(p)"                     => false
  "at most 2 p: Person | alive(p)"                     => true
  "at least 2 p: Person | alive(p)"                    => true
  "at least 3 p: Person | alive(p)"                    => false
  "exactly 1 p: Person | alive(p)"                     => false
  "exactly 6 a, b: Person | a != b"                    => true
  "exactly 3 a, b: Person | parent+(a, b)"             => true
  "some p: Person | parent+(p, p)"                     => false
  "some a, b: Person | parent+(a, b) and not alive(b)" => false
  "all d: Passport | d != d"                           => true
  "some d: Passport | d = d"                           => false
}

test "an operation changes the rows that it names, and no others" {
  moved = after("remove lives_at(p, _) add lives_at(p, to)")
  expect moved.tables == [family().tables[0], rows([[1, 1], [2, 0]]), family().tables[2]]
  expect after("") == family()
}

test "a row that's removed and added stays, in either order" {
  expect after(each("add alive(p) remove alive(p)", "remove alive(p) add alive(p)")) == family()
}

test "every change reads the state from before the operation" {
  reversed = after("remove parent(_, _) add parent(b, a) for a, b: Person where parent(a, b)")
  expect reversed.tables[2] == rows([[1, 0], [2, 1]])
}

test "a change whose `where` is false does nothing" {
  expect after("remove alive(p) where lives_at(p, to)") == family()
}

test changes_a_row {
  ""                                 => false
  "add alive(p)"                     => false
  "remove lives_at(p, to)"           => false
  "remove alive(p) add alive(p)"     => false
  "remove parent(_, _) add parent(a, b) for a, b: Person where parent(a, b)" => false
  "add lives_at(p, to)"              => true
  "remove alive(p)"                  => true
  "remove lives_at(p, _) add lives_at(p, to)" => true
  "add alive(p) remove parent(p, _)" => true
}

test "an operation is permitted only if all of its prerequisites hold" {
  source = "operation o(p: Person) \{ require alive(p) require parent(p, _) }"
  operation = parser.parse(declarations + source).operations[0]
  person = each(0..3)
  expect family().permits(operation, [person]) == (person == 1)
}
