// Tests that a mistake in the file or the command is refused before anything is checked. Limits
// that are too high are in limits.tests, and mistakes with --skip are in skipping.tests.
import server/scenarios { run_command }
import ../main { departures, homes, refusal, with_rules }

test "a mistake in the file exits with 2, and clears nothing" with scenarios {
  (source, message) = each(
    (
      "relation alive(p: Person)\ncondition c: alvie(_)",
      "r.rules:2:14: no relation `alvie` is declared above",
    ),
    ("", "regcheck: the file has no conditions to check"),
    (
      "relation alive(p: Person) condition c: alive(_)",
      "regcheck: the file has no operations to check",
    ),
  )
  with_rules(source, () => { expect run_command("r.rules") == refusal(message) })
}

test "a file that's missing, or isn't text, exits with 2" with scenarios {
  with_rules([0xff], () => {
    expect run_command("missing") == refusal("regcheck: missing: no such file or folder")
    expect run_command("r.rules").exit_code == 2
  })
}

test "`before` in a prerequisite is a mistake" with scenarios {
  source = """
    relation alive(person: Person)
    promise nobody_is_revived: all p: Person | alive(p) implies before alive(p)
    operation register_death(p: Person) \{
      require before alive(p)
      remove alive(p)
    }
    """
  with_rules(source, () => {
    expect run_command("r.rules") == refusal("r.rules:4:11: only a promise can use `before`")
  })
}

test "a promise with no operation to bind is refused" with scenarios {
  with_rules("relation alive(p: Person) promise someone: alive(_)", () => {
    expect run_command("r.rules") == refusal("regcheck: the file has no operations to check")
  })
}

test "an operation with nothing to keep is refused" with scenarios {
  source = """
    relation alive(person: Person)
    operation register_death(p: Person) \{
      remove alive(p)
      promise is_dead: not alive(p)
    }
    operation register_birth(p: Person) \{
      add alive(p)
    }
    """
  with_rules(source, () => {
    expect run_command("r.rules") == refusal(
      "regcheck: the file has no conditions to check, and `register_birth` has no promise to keep"
    )
  })
}

test "the first operation with nothing to keep is named, whichever is chosen" with scenarios {
  source = """
    relation alive(person: Person)
    operation bound() \{ remove alive(_) promise gone: not alive(_) }
    operation first() \{}
    operation second() \{}
    """
  with_rules(source, () => {
    expect run_command("r.rules --operation {each("bound", "second")}") == refusal(
      "regcheck: the file has no conditions to check, and `first` has no promise to keep"
    )
  })
}

test "a mistake in the command exits with 2" with scenarios {
  with_rules(homes + departures, () => {
    expect run_command("r.rules --people -1").exit_code == 2
    expect run_command("").exit_code == 2
  })
}

test "an option that names nothing in the file is refused" with scenarios {
  with_rules(homes + departures, () => {
    expect run_command("r.rules --operation leave --operation lave")
      == refusal("regcheck: the file has no operation `lave`")
    expect run_command("r.rules --up-to Town=2") == refusal("regcheck: the file has no kind `Town`")
    expect run_command("r.rules --up-to Person=2")
      == refusal("regcheck: use --people for the number of people")
    setting = each("Address", "Address=", "Address=-1", "Address=x")
    expect run_command("r.rules --up-to {setting}")
      == refusal("regcheck: --up-to takes KIND=N, not `{setting}`")
  })
}
