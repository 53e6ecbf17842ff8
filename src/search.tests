import random
import ./counterexample { replay }
import ./parser
import ./random_rules { random_rules }
import ./world { Row, World, choices }

fn every_world(rules: Rules, sizes: [Size]) -> List<World> {
  var worlds: List<World> = [World { sizes, tables: rules.relations.map(_ => Set<Row>()) }]
  for at, relation in rules.relations {
    for row in choices(relation.columns, sizes) {
      var with_row = copy worlds
      for edit world in with_row { world.tables[at].add(row) }
      worlds.append(with_row)
    }
  }

  worlds
}

// Tries every world and every argument. Returns whether the operation is ever permitted, whether
// it ever changes a row, and the first sizes at which each condition and promise breaks.
fn try_everything(rules: Rules, limits: [Size; 2]) -> (Bool, Bool, List<List<Size>?>) {
  operation = rules.operations[0]
  var is_permitted = false, is_changed = false
  var first: List<List<Size>?> =
    (rules.conditions + rules.promises + operation.promises).map(_ => none)
  for people in 0..=limits[0] {
    for addresses in 0..=limits[1] {
      for before in every_world(rules, [people, addresses]) {
        if not before.is_valid(rules) { continue }
        for arguments in choices(operation.parameters, before.sizes) {
          if not before.permits(operation, arguments) { continue }
          is_permitted = true
          after = before.updated(operation, arguments)
          if after != before { is_changed = true }
          kept = rules.conditions.map(condition => after.satisfies(condition.formula, []))
            + rules.promises.map(shared => after.satisfies_since(before, shared.formula, []))
            + operation.promises.map(own => after.satisfies_since(before, own.formula, arguments))
          for at, is_kept in kept {
            if first[at] is none and not is_kept { first[at] = before.sizes }
          }
        }
      }
    }
  }

  (is_permitted, is_changed, first)
}

fn first_sizes(finding: Finding) -> List<List<Size>?> {
  finding.counterexamples.map(found => found.map(example => copy example.before.sizes))
}

fn check_source(source: Str, limits: [Size], skipped: [Text] = []) -> Finding {
  rules = parser.parse(source)
  check(rules, rules.operations[0], limits, skipped)
}

test "the search agrees with trying every world" (seed: u32) {
  set_time_limit(120s)
  var rng = random.new(seed)
  rules = random_rules(edit rng)
  finding = check(rules, rules.operations[0], [2, 1])
  expect (finding.is_ever_permitted, finding.ever_changes_a_row, first_sizes(finding))
    == try_everything(rules, [2, 1])
}

test "leaving out a promise changes nothing else that breaks, nor its size" (seed: u32) {
  set_time_limit(120s)
  var rng = random.new(seed)
  var rules = random_rules(edit rng)
  var expected = first_sizes(check(rules, rules.operations[0], [3, 2]))
  if rng.below(2) == 0 {
    rules.promises.clear()
    _ = expected.remove(rules.conditions.size)
  } else {
    rules.operations[0].promises.clear()
    _ = expected.pop()
  }

  expect first_sizes(check(rules, rules.operations[0], [3, 2])) == expected
}

test "skipping changes nothing else that breaks, nor its size" (seed: u32) {
  set_time_limit(120s)
  var rng = random.new(seed)
  rules = random_rules(edit rng)
  operation = rules.operations[0]
  full = check(rules, operation, [3, 2])
  var sizes = first_sizes(full), kept = full.kept(), skipped = List<Text>()
  for at, obligation in rules.obligations(operation) {
    if rng.below(2) == 0 { continue }
    skipped.push(obligation.statement.name)
    sizes[at] = none
    kept[at] = false
  }

  finding = check(rules, operation, [3, 2], skipped)
  expect (first_sizes(finding), finding.kept()) == (sizes, kept)
  expect finding.is_ever_permitted == full.is_ever_permitted
}

test "a skipped condition still holds in every world that a run starts from" {
  source = """
    relation alive(person: Person)
    relation adult(person: Person)
    relation votes(person: Person)
    condition adults_are_alive: all p: Person | adult(p) implies alive(p)
    condition voters_are_alive: all p: Person | votes(p) implies alive(p)
    operation enroll(p: Person) \{ require adult(p) add votes(p) }
    """
  expect check_source(source, [3], ["adults_are_alive"]).kept() == [false, true]
}

test "a promise that can never hold hides no fault, though every run breaks it" {
  source = """
    relation listed(person: Person)
    condition few: at most 2 p: Person | listed(p)
    promise absurd: before listed(_) and not before listed(_)
    operation list(p: Person) \{ add listed(p) promise fewer: at most 3 q: Person | q = q }
    """
  expect first_sizes(check_source(source, [5])) == [[3], [1], [4]]
}

test "a fault that needs five people is found at five, and not before" {
  source = """
    relation guardian(guardian, ward: Person)
    condition few_wards: all g: Person | at most 3 w: Person | guardian(g, w)
    condition not_own: no p: Person | guardian(p, p)
    operation appoint(g, w: Person) \{ require g != w add guardian(g, w) }
    """
  expect first_sizes(check_source(source, [4])) == [none, none]
  expect first_sizes(check_source(source, [each(5, 6)])) == [[5], none]
}

test "a fault that only a small world has is found under a larger limit" {
  source = """
    relation on_duty(person: Person)
    condition covered: on_duty(_)
    operation relieve(p: Person) \{
      remove on_duty(p)
      add on_duty(other) for other: Person where other != p
    }
    """
  expect first_sizes(check_source(source, [4])) == [[1]]
}

test "an operation that no valid world permits is told apart from a safe one" {
  source = """
    relation alive(person: Person)
    condition all_alive: all p: Person | alive(p)
    operation revive(p: Person) \{ require not alive(p) add alive(p) }
    """
  expect not check_source(source, [3]).is_ever_permitted
  expect check_source(source.replace("not ", ""), [3]).is_ever_permitted
}

test "a change that only one size of world has is found just if that's within the limits" {
  sizes: List<Size> = [each(0..=5), each(0..=4)]
  change = each("add listed(k) for k: K1", "remove listed(_)")
  source = """
    kind K1
    relation listed(k: K1)
    condition c: no p: Person | p != p
    operation o() \{ {change} where {has_sizes(sizes)} }
    """
  finding = check_source(source, [4, 3])
  expect finding.is_ever_permitted
  expect finding.ever_changes_a_row == (sizes[0] <= 4 and 1 <= sizes[1] <= 3)
}

test "a change that needs two arguments to be the same, or to differ, is found" {
  source = """
    relation knows(a, b: Person)
    condition c: no p: Person | p != p
    operation o(a, b, c: Person) \{
      add knows(a, b) where a {each("=", "!=")} b and b {each("=", "!=")} c
    }
    """
  expect check_source(source, [2]).ever_changes_a_row
}

test "no row of a counterexample can be left out" (seed: u32) {
  var rng = random.new(seed)
  rules = random_rules(edit rng)
  for at, found in check(rules, rules.operations[0], [4, 2]).counterexamples {
    example = found else continue
    for relation, rows in example.before.tables {
      for row in rows {
        var smaller = copy example.before
        smaller.tables[relation].swap_remove(row)
        expect replay(rules, example.operation, example.arguments, at, smaller) is none
      }
    }
  }
}

// Says that a world has just these numbers of the kinds K1, K2 and so on, and of people.
fn has_sizes(sizes: [Size]) -> Text {
  counts = List.filled_by(sizes.size, kind => {
    "(exactly {sizes[kind]} x: {if kind == 0 { "Person" } else { "K{kind}" }} | x = x)"
  })

  counts.join(" and ")
}

// With up to 4^16 sizes for each number of people, trying them in turn would never finish.
test "however many kinds there are, the smallest faulty size within the limits is found" (
  seed: u32,
) {
  var rng = random.new(seed), source = ""
  kind_count = 2 + rng.below(16)
  for kind in 1..kind_count { source.add("kind K{kind}\n") }

  faulty = List.filled_by(1 + rng.below(4), _ => {
    List.filled_by(kind_count, kind => Size(if kind == 0 { 1 } else { rng.below(4) }))
  })

  source.add("""
    relation listed(person: Person)
    condition c: listed(_) implies not ({faulty.map(sizes => has_sizes(sizes)).join(" or ")})
    operation list(p: Person) \{ add listed(p) }
    """)
  limits = List.filled_by(kind_count, _ => Size(if rng.below(8) == 0 { 2 } else { 3 }))
  within = faulty.filter(sizes => every kind in 0..kind_count { sizes[kind] <= limits[kind] })
  finding = check_source(source, limits)
  expect finding.is_ever_permitted
  expect first_sizes(finding) == [within.min()]
}
