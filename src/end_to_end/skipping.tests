// Tests --skip.
import server/scenarios { CommandResult, run_command }
import ../main { careless_move, homes, refusal, verdict_lines, with_rules }

const marriages = """
  relation married(person, spouse: Person)
  condition mutual: all a, b: Person | married(a, b) implies married(b, a)
  condition not_to_oneself: no p: Person | married(p, p)
  condition one_spouse: all p: Person | at most 1 s: Person | married(p, s)
  operation marry(a, b: Person) \{
    require a != b and not married(a, _)
    add married(a, b)
    add married(b, a)
    promise wed: married(a, b)
  }
  """

test "a known fault that's skipped is listed, and doesn't fail the check" with scenarios {
  with_rules(marriages, () => {
    expect run_command("r.rules --skip one_spouse") == CommandResult {
      stdout: """
        SKIPPED   one_spouse
        CLEAN     marry keeps the other 2 conditions and the promise in every world of up to 4 people

        """,
    }
  })
}

test "skipping a name that no condition or promise has is refused" with scenarios {
  with_rules(marriages, () => {
    name = each("one_wife", "marry", "married", "One_spouse", "one_spouse,wed")
    expect run_command("r.rules --skip one_spouse --skip {name}")
      == refusal("regcheck: the file has no condition or promise `{name}`")
  })
}

test "an unknown name is reported ahead of an operation with nothing to keep" with scenarios {
  with_rules(homes + careless_move, () => {
    expect run_command("r.rules --skip one_home --skip one_house")
      == refusal("regcheck: the file has no condition or promise `one_house`")
  })
}

const appointments = """
  relation guardian(guardian, ward: Person)
  condition not_own_guardian: no p: Person | guardian(p, p)
  condition one_guardian: all w: Person | at most 1 g: Person | guardian(g, w)
  promise guardians_stay: all g, w: Person | before guardian(g, w) implies guardian(g, w)
  operation appoint(g, w: Person) \{
    add guardian(g, w)
    promise appointed: guardian(g, w)
  }
  """

test "skipping one fault doesn't hide another" with scenarios {
  with_rules(appointments, () => {
    expect run_command("r.rules --skip one_guardian --people 3") == CommandResult {
      exit_code: 1,
      stdout: """
        SKIPPED   one_guardian
        BROKEN    appoint breaks not_own_guardian in a world of 1 person

          Operation  appoint(g = Person1, w = Person1)
          Condition  no p: Person | guardian(p, p)
          Fails for  p = Person1

          guardian
            BEFORE          |  AFTER
            guardian  ward  |  guardian  ward
                            |  Person1   Person1  (added)

                  appoint keeps both promises in every world of up to 3 people

        """,
    }
  })
}

test "each skipped name is listed once, in the order first given" with scenarios {
  with_rules(appointments, () => {
    options =
      "--skip one_guardian --skip guardians_stay --skip not_own_guardian --skip one_guardian"
    expect run_command("r.rules {options}") == CommandResult {
      stdout: """
        SKIPPED   one_guardian
        SKIPPED   guardians_stay
        SKIPPED   not_own_guardian
        CLEAN     appoint keeps the other promise in every world of up to 4 people

        """,
    }
  })
}

test "the search stops once everything that isn't skipped is broken" with scenarios {
  with_rules(appointments, () => {
    options = "--skip guardians_stay --skip appointed --skip one_guardian"
    result = run_command("r.rules {options} --people 72057594037927935")
    expect verdict_lines(result)[3..]
      == ["BROKEN    appoint breaks not_own_guardian in a world of 1 person"]
    expect result.exit_code == 1 and not result.stdout.contains(" keeps ")
  })
}

const life_events = """
  relation alive(person: Person)
  relation adult(person: Person)
  promise adults_stay: all p: Person | before adult(p) implies adult(p)
  operation register_birth(p: Person) \{
    require not alive(p)
    add alive(p)
    promise done: alive(p) and not adult(p)
  }
  operation come_of_age(p: Person) \{
    require alive(p)
    add adult(p)
    promise done: not before adult(p)
    promise lives: alive(p)
  }
  operation register_death(p: Person) \{
    remove alive(p)
    promise is_dead: not alive(p)
  }
  """

test "a name skips every operation's own promise of that name" with scenarios {
  with_rules(life_events, () => {
    expect run_command("r.rules --skip done") == CommandResult {
      stdout: """
        SKIPPED   done
        CLEAN     register_birth keeps the other promise in every world of up to 4 people
        CLEAN     come_of_age keeps the other 2 promises in every world of up to 4 people
        CLEAN     register_death keeps both promises in every world of up to 4 people

        """,
    }
  })
}

test "a skipped name is listed even if it binds no chosen operation" with scenarios {
  with_rules(life_events, () => {
    options = "--operation come_of_age --skip adults_stay --skip done --skip is_dead"
    expect run_command("r.rules {options}") == CommandResult {
      stdout: """
        SKIPPED   adults_stay
        SKIPPED   done
        SKIPPED   is_dead
        CLEAN     come_of_age keeps the other promise in every world of up to 4 people

        """,
    }
  })
}

test "skipping all that binds a chosen operation is refused, and the first is named"
    with scenarios {
  with_rules(life_events, () => {
    (options, name) = each(
      ("--skip is_dead --skip adults_stay", "register_death"),
      ("--skip is_dead --skip adults_stay --skip done", "register_birth"),
      (
        "--skip is_dead --skip adults_stay --skip done --skip lives --operation register_death --operation come_of_age",
        "come_of_age",
      ),
    )
    expect run_command("r.rules {options}")
      == refusal("regcheck: --skip leaves `{name}` with nothing to keep")
  })
}

test "an operation that changes nothing is untested if its broken promise is skipped"
    with scenarios {
  source = """
    operation leave(p: Person) \{
      remove resides(p, _)
      promise has_left: not resides(p, _)
    }
    operation move(p: Person, to: Address) \{
      add resides(p, to) where p != p
      promise has_moved: resides(p, to)
    }
    """
  with_rules(homes + source, () => {
    expect run_command("r.rules --skip has_moved --people 2 --up-to Address=2") == CommandResult {
      exit_code: 3,
      stdout: """
        SKIPPED   has_moved
        CLEAN     leave keeps the condition and the promise in every world of up to 2 people and 2 Address records
        UNTESTED  move can run, but changes nothing in any valid world of up to 2 people and 2 Address records

        """,
    }
  })
}

test "conditions that contradict each other clear nothing, even if one is skipped" with scenarios {
  source = """
    relation alive(person: Person)
    condition someone: alive(_)
    condition nobody: not alive(_)
    operation register_birth(p: Person) \{ add alive(p) }
    """
  with_rules(source, () => {
    expect run_command("r.rules --skip nobody") == CommandResult {
      exit_code: 3,
      stdout: """
        SKIPPED   nobody
        UNTESTED  register_birth can't run in any valid world of up to 4 people

        """,
    }
  })
}
