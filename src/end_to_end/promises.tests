// Tests what promises bind, and how they're reported.
import server/scenarios { CommandResult, run_command }
import ../main { verdict_lines, with_rules }

test "an operation's own promise binds it alone" with scenarios {
  source = """
    relation guardian(guardian, ward: Person)
    condition not_own_guardian: no p: Person | guardian(p, p)
    operation hand_over(from, to, w: Person) \{
      require guardian(from, w) and to != from and to != w
      remove guardian(from, w)
      promise handed_over: guardian(to, w) and not guardian(from, w)
    }
    operation hand_over_fully(from, to, w: Person) \{
      require guardian(from, w) and to != from and to != w
      remove guardian(from, w)
      add guardian(to, w)
      promise handed_over: guardian(to, w) and not guardian(from, w)
      promise others_untouched: all g, x: Person | x != w implies (guardian(g, x) iff before guardian(g, x))
    }
    operation resign(g: Person) \{
      remove guardian(g, _)
    }
    """
  with_rules(source, () => {
    expect run_command("r.rules") == CommandResult {
      exit_code: 1,
      stdout: """
        BROKEN    hand_over breaks handed_over in a world of 3 people

          Operation  hand_over(from = Person1, to = Person2, w = Person3)
          Promise    guardian(to, w) and not guardian(from, w)

          guardian
            BEFORE             |  AFTER
            guardian  ward     |  guardian  ward
            Person1   Person3  |                  (removed)

                  hand_over keeps the condition in every world of up to 4 people
        CLEAN     hand_over_fully keeps the condition and both promises in every world of up to 4 people
        CLEAN     resign keeps the condition in every world of up to 4 people

        """,
    }
  })
}

test "a top-level promise binds the operations above it" with scenarios {
  source = """
    kind Code
    relation alive(person: Person)
    relation code(person: Person, code: Code)
    condition living_have_a_code: all p: Person | alive(p) implies code(p, _)
    condition code_is_unique: all c: Code | at most 1 p: Person | code(p, c)
    operation register_birth(p: Person, c: Code) \{
      require not code(p, _) and not code(_, c)
      add alive(p)
      add code(p, c)
    }
    operation register_death(p: Person) \{
      require alive(p)
      remove alive(p)
      remove code(p, _)
    }
    promise code_is_for_life: all p: Person, c: Code | before code(p, c) implies code(p, c)
    promise dead_stay_dead: no p: Person | before code(p, _) and not before alive(p) and alive(p)
    """
  with_rules(source, () => {
    expect run_command("r.rules --people 3") == CommandResult {
      exit_code: 1,
      stdout: """
        CLEAN     register_birth keeps both conditions and both promises in every world of up to 3 people and 3 Code records
        BROKEN    register_death breaks code_is_for_life in a world of 1 person and 1 Code record

          Operation  register_death(p = Person1)
          Promise    all p: Person, c: Code | before code(p, c) implies code(p, c)
          Fails for  p = Person1, c = Code1

          alive
            BEFORE   |  AFTER
            person   |  person
            Person1  |          (removed)

          code
            BEFORE          |  AFTER
            person   code   |  person  code
            Person1  Code1  |                (removed)

                  register_death keeps both conditions and the other promise in every world of up to 3 people and 3 Code records

        """,
    }
  })
}

test "an operation that changes nothing is broken if it breaks a promise" with scenarios {
  source = """
    relation alive(person: Person)
    relation adult(person: Person)
    condition adults_are_alive: all p: Person | adult(p) implies alive(p)
    operation come_of_age(p: Person) \{
      require alive(p)
      add adult(p) where adult(p)
      promise is_adult: adult(p)
    }
    operation confirm(p: Person) \{
      require adult(p)
      add adult(p)
      promise is_adult: adult(p)
    }
    operation never(p: Person) \{
      require adult(p) and not alive(p)
      add alive(p)
      promise is_minor: not adult(p)
    }
    """
  with_rules(source, () => {
    expect run_command("r.rules") == CommandResult {
      exit_code: 1,
      stdout: """
        BROKEN    come_of_age breaks is_adult in a world of 1 person

          Operation  come_of_age(p = Person1)
          Promise    adult(p)

          alive (unchanged)
            BEFORE   |  AFTER
            person   |  person
            Person1  |  Person1

          Empty before and after: adult

                  come_of_age keeps the condition in every world of up to 4 people
        UNTESTED  confirm can run, but changes nothing in any valid world of up to 4 people
        UNTESTED  never can't run in any valid world of up to 4 people

        """,
    }
  })
}

test "a clean line counts the promises that bind the operation" with scenarios {
  source = """
    relation alive(person: Person)
    relation guardian(guardian, ward: Person)
    condition not_own_guardian: no p: Person | guardian(p, p)
    condition guardians_are_alive: all g: Person | guardian(g, _) implies alive(g)
    promise nobody_is_revived: all p: Person | alive(p) implies before alive(p)
    operation appoint(g, w: Person) \{
      require g != w and alive(g) and not guardian(_, w)
      add guardian(g, w)
      promise one_guardian: exactly 1 x: Person | guardian(x, w)
      promise was_unguarded: not before guardian(_, w)
    }
    operation resign(g: Person) \{
      remove guardian(g, _)
    }
    """
  with_rules(source, () => {
    expect run_command("r.rules --people 3") == CommandResult {
      stdout: """
        CLEAN     appoint keeps both conditions and all 3 promises in every world of up to 3 people
        CLEAN     resign keeps both conditions and the promise in every world of up to 3 people

        """,
    }
  })
}

test "conditions are reported first, then top-level promises, and then an operation's own"
    with scenarios {
  source = """
    relation alive(person: Person)
    relation adult(person: Person)
    operation erase(p: Person) \{
      require adult(p)
      remove alive(p)
      promise is_gone: not alive(p)
      promise leaves_no_trace: not adult(p)
    }
    promise nobody_vanishes: all p: Person | before alive(p) implies alive(p)
    promise nobody_gets_younger: all p: Person | before adult(p) implies adult(p)
    condition adults_are_alive: all p: Person | adult(p) implies alive(p)
    condition few_adults: at most 3 p: Person | adult(p)
    """
  with_rules(source, () => {
    expect run_command("r.rules") == CommandResult {
      exit_code: 1,
      stdout: """
        BROKEN    erase breaks adults_are_alive in a world of 1 person

          Operation  erase(p = Person1)
          Condition  all p: Person | adult(p) implies alive(p)
          Fails for  p = Person1

          alive
            BEFORE   |  AFTER
            person   |  person
            Person1  |          (removed)

          adult (unchanged)
            BEFORE   |  AFTER
            person   |  person
            Person1  |  Person1

        BROKEN    erase breaks nobody_vanishes in a world of 1 person

          Operation  erase(p = Person1)
          Promise    all p: Person | before alive(p) implies alive(p)
          Fails for  p = Person1

          alive
            BEFORE   |  AFTER
            person   |  person
            Person1  |          (removed)

          adult (unchanged)
            BEFORE   |  AFTER
            person   |  person
            Person1  |  Person1

        BROKEN    erase breaks leaves_no_trace in a world of 1 person

          Operation  erase(p = Person1)
          Promise    not adult(p)

          alive
            BEFORE   |  AFTER
            person   |  person
            Person1  |          (removed)

          adult (unchanged)
            BEFORE   |  AFTER
            person   |  person
            Person1  |  Person1

                  erase keeps the other condition and the other 2 promises in every world of up to 4 people

        """,
    }
  })
}

test "a file needs no condition, and can use `promise` and `before` as names" with scenarios {
  source = """
    relation parent(parent, child: Person)
    relation before(a, b: Person)
    operation skip_generation(before, promise, c: Person) \{
      require before != promise and promise != c and c != before
      require parent(before, promise) and parent(promise, c)
      remove parent(promise, c)
      add parent(before, c)
      promise promise: before parent+(before, c) and parent(before, c)
      promise keeps_ancestors: all a: Person | before parent+(a, c) implies parent+(a, c)
    }
    operation swap(a, b: Person) \{
      require a != b and before(a, b) and not before(b, a)
      remove before(a, b)
      add before(b, a)
      promise was_first: before before(a, b) and not before before(b, a)
      promise is_second: before(b, a) and not before(a, b)
      promise same_parents: all x, y: Person | parent(x, y) iff before parent(x, y)
    }
    """
  with_rules(source, () => {
    expect run_command("r.rules --people 3") == CommandResult {
      exit_code: 1,
      stdout: """
        BROKEN    skip_generation breaks keeps_ancestors in a world of 3 people

          Operation  skip_generation(before = Person1, promise = Person2, c = Person3)
          Promise    all a: Person | before parent+(a, c) implies parent+(a, c)
          Fails for  a = Person2

          parent
            BEFORE            |  AFTER
            parent   child    |  parent   child
            Person1  Person2  |  Person1  Person2
                              |  Person1  Person3  (added)
            Person2  Person3  |                    (removed)

          Empty before and after: before

                  skip_generation keeps the other promise in every world of up to 3 people
        CLEAN     swap keeps all 3 promises in every world of up to 3 people

        """,
    }
  })
}

test "the search stops once every promise is broken, even if no row has changed" with scenarios {
  with_rules("relation alive(p: Person) operation idle() \{ promise someone: alive(_) }", () => {
    result = run_command("r.rules --people 72057594037927935")
    expect verdict_lines(result) == ["BROKEN    idle breaks someone in a world of 0 people"]
    expect result.exit_code == 1
  })
}
