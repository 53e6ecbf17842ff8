import ./parser
import ./search

const registry = """
  kind Address
  relation alive(person: Person)
  relation lives_at(person: Person, address: Address)
  relation listed(address: Address)
  condition housed: all p: Person | alive(p) implies lives_at(p, _)
  condition only_listed: no h: Address | lives_at(_, h) and not listed(h)
  relation unused(person: Person)

  """

fn report_on(operation: Str, limits: [Size]) -> Text {
  rules = parser.parse(registry + operation)
  describe(search.check(rules, rules.operations[0], limits))
}

test "a counterexample shows every table before and after" {
  move = """
    operation move(p: Person, to: Address) \{
      require alive(p)
      remove lives_at(p, _)
      add lives_at(p, to)
    }
    """
  expect report_on(move, [3, 2]) == """
    BROKEN    move breaks only_listed in a world of 1 person and 2 Address records

      Operation  move(p = Person1, to = Address1)
      Condition  no h: Address | lives_at(_, h) and not listed(h)
      Fails for  h = Address1

      alive (unchanged)
        BEFORE   |  AFTER
        person   |  person
        Person1  |  Person1

      lives_at
        BEFORE             |  AFTER
        person   address   |  person   address
                           |  Person1  Address1  (added)
        Person1  Address2  |                     (removed)

      listed (unchanged)
        BEFORE    |  AFTER
        address   |  address
        Address2  |  Address2

      Empty before and after: unused

              move keeps the other condition in every world of up to 3 people and 2 Address records

    """
}

test "a clean result states the size of every kind" {
  expect report_on("kind Passport operation list(h: Address) \{ add listed(h) }", [5, 1, 2])
    == "CLEAN     list keeps both conditions in every world of up to 5 people, "
      + "1 Address record and 2 Passport records\n"
}

test "an operation that can't run isn't called clean" {
  expect report_on("operation pair(a, b: Person) \{ require a != b }", [1, 2])
    == "UNTESTED  pair can't run in any valid world of up to 1 person and 2 Address records\n"
}

test "the conditions that a broken operation keeps are counted, and state the size searched" {
  more = "condition a: no p: Person | p != p condition b: no h: Address | h != h"
  report = report_on("{more} operation unlist(h: Address) \{ remove listed(h) }", [5, 1])
  expect report.starts_with(
    "BROKEN    unlist breaks only_listed in a world of 1 person and 1 Address record\n"
  )
  expect report.ends_with(
    "unlist keeps the other 3 conditions in every world of up to 5 people and 1 Address record\n"
  )
}

// Returns what an operation is said to keep. Each letter is a condition or a promise, which is a
// capital if it's broken. Those at the given positions are skipped.
fn kept_of(letters: Str, skipped: [Int] = []) -> Text {
  var source = "relation r(p: Person) operation o(p: Person) \{ add r(p) }"
  for at, letter in letters.bytes {
    sort = if letter is 'c' | 'C' { "condition" } else { "promise" }
    source.add(" {sort} s{at}: not r(_){if letter is 'c' | 'p' { " or r(_)" } else { "" }}")
  }

  rules = parser.parse(source)
  report = describe(search.check(rules, rules.operations[0], [2], skipped.map(at => "s{at}")))
  kept = report.cut_text(" o keeps ").1 else return "no line"
  kept.trim_suffix(" in every world of up to 2 people\n")
}

test kept_of {
  "p"     => "the promise"
  "pp"    => "both promises"
  "cppp"  => "the condition and all 3 promises"
  "cccp"  => "all 3 conditions and the promise"
  "ccPpp" => "both conditions and the other 2 promises"
  "Ccpp"  => "the other condition and both promises"
  "cCcpP" => "the other 2 conditions and the other promise"
  "Cp"    => "the promise"
  "cP"    => "the condition"
  "CP"    => "no line"
  "P"     => "no line"
}

test "what's skipped isn't counted, whether or not it would be kept" {
  (condition, promise) = (each("c", "C"), each("p", "P"))
  expect kept_of("{condition}ccpp", [0]) == "the other 2 conditions and both promises"
  expect kept_of("cc{promise}p", [2]) == "both conditions and the other promise"
  expect kept_of("c{condition}Cpp{promise}", [1, 5])
    == "the other condition and the other 2 promises"
  expect kept_of("{condition}p", [0]) == "the promise"
  expect kept_of("c{promise}", [1]) == "the condition"
  expect kept_of("C{condition}{promise}", [1, 2]) == "no line"
}
