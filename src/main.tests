// These tests run the real main on a simulated machine.
import server/scenarios { CommandResult, run_command }

const registry: [u8] = embed "../examples/registry.rules"
const drafts: [u8] = embed "../examples/drafts.rules"

// Rules with no operation, to which a test adds some of the three below, or its own.
const homes = """
  kind Address
  relation resides(person: Person, address: Address)
  condition one_home: all p: Person | at most 1 a: Address | resides(p, a)

  """

// Both are clean, and `evict` takes two people.
const departures = """
  operation leave(p: Person) \{ remove resides(p, _) }
  operation evict(a, b: Person) \{ require a != b remove resides(b, _) }

  """

// Breaks `one_home` if there are two addresses.
const careless_move = "operation move(p: Person, to: Address) \{ add resides(p, to) }\n"

// Is clean, but changes nothing unless there are two addresses.
const careful_move = """
  operation move(p: Person, to: Address) \{
    require resides(p, _)
    remove resides(p, _)
    add resides(p, to)
  }

  """

// Text that's copied from a PDF or a Mac's file name can have each accent as a separate character.
const accented = """
  kind Tõend
  relation ta\u{308}itis(person: Person, what: To\u{303}end)
  condition üks: all p: Person | at most 1 t: Tõend | täitis(p, t)
  operation tu\u{308}hista(p: Person) \{ remove täitis(p, _) }
  """

const coded_wards = """
  kind Code
  relation has_code(person: Person, code: Code)
  relation guardian(guardian, ward: Person)
  condition one_code: all p: Person | exactly 1 c: Code | has_code(p, c)
  condition own_code: all c: Code | at most 1 p: Person | has_code(p, c)
  condition three_wards: all g: Person | at most 3 w: Person | guardian(g, w)
  operation appoint(g, w: Person) \{ add guardian(g, w) }
  """

const mistyped = """
  relation guardian(guardian, ward: Person)
  condition no_cycle: no p: Person | guardian+(p, p)
  operation hand_over(from, to: Person) \{
    require from != to and guardian(from, _)
    add guardian(to, w) for w: Person where guardian(from, w) and guardian(w, from)
  }
  operation resign(g: Person) \{
    remove guardian(g, _)
    add guardian(g, w) for w: Person where guardian(w, w)
  }
  """

const marriages = """
  relation married(person, spouse: Person)
  condition mutual: all a, b: Person | married(a, b) implies married(b, a)
  condition not_to_oneself: no p: Person | married(p, p)
  condition one_spouse: all p: Person | at most 1 s: Person | married(p, s)
  operation marry(a, b: Person) \{
    require a != b and not married(a, _)
    add married(a, b)
    add married(b, a)
    promise wed: married(a, b)
  }
  """

const appointments = """
  relation guardian(guardian, ward: Person)
  condition not_own_guardian: no p: Person | guardian(p, p)
  condition one_guardian: all w: Person | at most 1 g: Person | guardian(g, w)
  promise guardians_stay: all g, w: Person | before guardian(g, w) implies guardian(g, w)
  operation appoint(g, w: Person) \{
    add guardian(g, w)
    promise appointed: guardian(g, w)
  }
  """

const life_events = """
  relation alive(person: Person)
  relation adult(person: Person)
  promise adults_stay: all p: Person | before adult(p) implies adult(p)
  operation register_birth(p: Person) \{
    require not alive(p)
    add alive(p)
    promise done: alive(p) and not adult(p)
  }
  operation come_of_age(p: Person) \{
    require alive(p)
    add adult(p)
    promise done: not before adult(p)
    promise lives: alive(p)
  }
  operation register_death(p: Person) \{
    remove alive(p)
    promise is_dead: not alive(p)
  }
  """

// Runs the scene on a machine whose one file, r.rules, has this source.
fn with_rules(source: [u8], scene: fn()) {
  files: [(Str, [u8])] = [("r.rules", source)]
  scenarios.run(main, autostart: false, files: files, scene)
}

fn refusal(message: Str) -> CommandResult { CommandResult { exit_code: 2, stderr: "{message}\n" } }

fn verdict_lines(result: CommandResult) -> List<Text> {
  lines = result.stdout.lines().filter(line => not line.is_empty() and not line.starts_with(" "))
  lines.map(line => "{line}")
}

test "a clean run states its size, and exits with 0" with scenarios {
  with_rules(homes + departures, () => {
    size = "in every world of up to 4 people and 4 Address records"
    expect run_command("r.rules") == CommandResult {
      stdout: "CLEAN     leave keeps the condition {size}\nCLEAN     evict keeps the condition {size}\n",
    }
  })
}

test "the example registry is clean" with scenarios {
  with_rules(registry, () => {
    result = run_command("r.rules --people 3")
    expect result.exit_code == 0
    expect verdict_lines(result).count(line => line.starts_with("CLEAN")) == 6
  })
}

test "the example registry's promises catch a birth that forgets the mother" with scenarios {
  with_rules(registry.utf8_lossy().replace("  add parent(mother, child)\n", ""), () => {
    expect verdict_lines(run_command("r.rules --people 3 --operation register_birth")) == [
      "BROKEN    register_birth breaks mother_is_recorded in a world of 2 people and 1 Address record",
    ]
  })
}

test "each faulty draft is caught at its smallest size, and the run exits with 1" with scenarios {
  with_rules(drafts, () => {
    result = run_command("r.rules")
    expect result.exit_code == 1
    expect verdict_lines(result) == [
      "BROKEN    marry breaks one_spouse in a world of 3 people",
      "CLEAN     divorce keeps all 4 conditions in every world of up to 4 people",
      "BROKEN    register_death breaks marriage_is_mutual in a world of 2 people",
      "BROKEN    appoint_guardian breaks no_guardianship_cycle in a world of 3 people",
      "BROKEN    hand_over breaks handed_over in a world of 3 people",
    ]
  })
}

test "an operation that can't run exits with 3, unless another is broken" with scenarios {
  (source, exit_code) = each((homes + departures, 3), (homes + departures + careless_move, 1))
  with_rules(source, () => {
    expect run_command("r.rules --people 1").exit_code == exit_code
  })
}

test "an operation whose `where` never holds is untested, but one idle line is fine"
    with scenarios {
  with_rules(mistyped, () => {
    expect run_command("r.rules") == CommandResult {
      exit_code: 3,
      stdout: """
        UNTESTED  hand_over can run, but changes nothing in any valid world of up to 4 people
        CLEAN     resign keeps the condition in every world of up to 4 people

        """,
    }
  })
}

test "each way of changing nothing is untested, and any changed row is enough" with scenarios {
  source = """
    relation alive(person: Person)
    relation adult(person: Person)
    relation checked(person: Person)
    condition adults_are_alive: all p: Person | adult(p) implies alive(p)
    operation add_again(p: Person) \{ require adult(p) add alive(p) }
    operation remove_absent(p: Person) \{ require not alive(p) remove adult(p) }
    operation put_back(p: Person) \{ require alive(p) remove alive(p) add alive(p) }
    operation look_up(p: Person) \{ require alive(p) }
    operation never(p: Person) \{ require adult(p) and not alive(p) add checked(p) }
    operation tick(p: Person) \{ add checked(p) }
    """
  with_rules(source, () => {
    expect run_command("r.rules") == CommandResult {
      exit_code: 3,
      stdout: """
        UNTESTED  add_again can run, but changes nothing in any valid world of up to 4 people
        UNTESTED  remove_absent can run, but changes nothing in any valid world of up to 4 people
        UNTESTED  put_back can run, but changes nothing in any valid world of up to 4 people
        UNTESTED  look_up can run, but changes nothing in any valid world of up to 4 people
        UNTESTED  never can't run in any valid world of up to 4 people
        CLEAN     tick keeps the condition in every world of up to 4 people

        """,
    }
  })
}

test "a change counts in a world of any size within the limits, and no larger" with scenarios {
  source = """
    relation guardian(guardian, ward: Person)
    condition not_own_guardian: no p: Person | guardian(p, p)
    operation drop_second_ward(g, keep: Person) \{
      require guardian(g, keep)
      remove guardian(g, w) for w: Person where w != keep
    }
    operation only_in_a_pair(g, w: Person) \{
      require g != w
      add guardian(g, w) where exactly 2 p: Person | p = p
    }
    """
  with_rules(source, () => {
    expect run_command("r.rules --people 2") == CommandResult {
      exit_code: 3,
      stdout: """
        UNTESTED  drop_second_ward can run, but changes nothing in any valid world of up to 2 people
        CLEAN     only_in_a_pair keeps the condition in every world of up to 2 people

        """,
    }

    expect run_command("r.rules --people 3") == CommandResult {
      stdout: """
        CLEAN     drop_second_ward keeps the condition in every world of up to 3 people
        CLEAN     only_in_a_pair keeps the condition in every world of up to 3 people

        """,
    }
  })
}

test "a broken operation outranks one that changes nothing" with scenarios {
  source = """
    relation alive(person: Person)
    relation adult(person: Person)
    condition adults_are_alive: all p: Person | adult(p) implies alive(p)
    operation die(p: Person) \{ remove alive(p) }
    operation look_up(p: Person) \{ require alive(p) }
    """
  with_rules(source, () => {
    expect run_command("r.rules") == CommandResult {
      exit_code: 1,
      stdout: """
        BROKEN    die breaks adults_are_alive in a world of 1 person

          Operation  die(p = Person1)
          Condition  all p: Person | adult(p) implies alive(p)
          Fails for  p = Person1

          alive
            BEFORE   |  AFTER
            person   |  person
            Person1  |          (removed)

          adult (unchanged)
            BEFORE   |  AFTER
            person   |  person
            Person1  |  Person1

        UNTESTED  look_up can run, but changes nothing in any valid world of up to 4 people

        """,
    }
  })
}

test "an operation that changes nothing states the size of every kind" with scenarios {
  with_rules(homes + careful_move + "kind Code", () => {
    expect run_command("r.rules --up-to Address=1 --people 6") == CommandResult {
      exit_code: 3,
      stdout: """
        UNTESTED  move can run, but changes nothing in any valid world of up to 6 people, 1 Address record and 6 Code records

        """,
    }
  })
}

test "only the chosen operations decide the exit code" with scenarios {
  with_rules(mistyped, () => {
    expect run_command("r.rules --operation resign").exit_code == 0
    expect run_command("r.rules --operation hand_over").exit_code == 3
  })
}

test "a mistake in the file exits with 2, and clears nothing" with scenarios {
  (source, message) = each(
    (
      "relation alive(p: Person)\ncondition c: alvie(_)",
      "r.rules:2:14: no relation `alvie` is declared above",
    ),
    ("", "regcheck: the file has no conditions to check"),
    (
      "relation alive(p: Person) condition c: alive(_)",
      "regcheck: the file has no operations to check",
    ),
  )
  with_rules(source, () => { expect run_command("r.rules") == refusal(message) })
}

test "a file that's missing, or isn't text, exits with 2" with scenarios {
  with_rules([0xff], () => {
    expect run_command("missing") == refusal("regcheck: missing: no such file or folder")
    expect run_command("r.rules").exit_code == 2
  })
}

test "a mistake in the command exits with 2" with scenarios {
  with_rules(homes + departures, () => {
    expect run_command("r.rules --people -1").exit_code == 2
    expect run_command("").exit_code == 2
  })
}

test "--up-to sets how many of another kind are tried, and the result says so" with scenarios {
  with_rules(homes + departures + careless_move, () => {
    expect run_command("r.rules --operation move --people 2 --up-to Address=1") == CommandResult {
      stdout: "CLEAN     move keeps the condition in every world of up to 2 people and 1 Address record\n",
    }

    expect verdict_lines(run_command("r.rules --operation move --up-to Address=2"))
      == ["BROKEN    move breaks one_home in a world of 1 person and 2 Address records"]
  })
}

test "a kind that no --up-to names goes as far as people do, and at least to 3" with scenarios {
  with_rules(homes + careful_move + "kind Code", () => {
    (options, size) = each(
      ("", "4 people, 4 Address records and 4 Code records"),
      ("--people 1", "1 person, 3 Address records and 3 Code records"),
      ("--people 2", "2 people, 3 Address records and 3 Code records"),
      ("--people 3", "3 people, 3 Address records and 3 Code records"),
      ("--people 6", "6 people, 6 Address records and 6 Code records"),
      ("--people 6 --up-to Address=2", "6 people, 2 Address records and 6 Code records"),
      ("--up-to Address=2 --people 6", "6 people, 2 Address records and 6 Code records"),
      ("--up-to Code=7 --people 5", "5 people, 5 Address records and 7 Code records"),
      ("--up-to Code=3 --people 5", "5 people, 5 Address records and 3 Code records"),
      ("--up-to Code=0", "4 people, 4 Address records and 0 Code records"),
    )
    expect run_command("r.rules {options}".trim()) == CommandResult {
      stdout: "CLEAN     move keeps the condition in every world of up to {size}\n",
    }
  })
}

test "a fault that needs four of another kind is found by default" with scenarios {
  source = """
    kind Code
    relation reserved(code: Code)
    condition three_reserved: at most 3 c: Code | reserved(c)
    operation reserve(c: Code) \{ add reserved(c) }
    """
  with_rules(source, () => {
    expect run_command("r.rules") == CommandResult {
      exit_code: 1,
      stdout: """
        BROKEN    reserve breaks three_reserved in a world of 0 people and 4 Code records

          Operation  reserve(c = Code1)
          Condition  at most 3 c: Code | reserved(c)

          reserved
            BEFORE  |  AFTER
            code    |  code
                    |  Code1  (added)
            Code2   |  Code2
            Code3   |  Code3
            Code4   |  Code4


        """,
    }
  })
}

test "everyone can have a code of their own, as if the limit were given by hand" with scenarios {
  with_rules(coded_wards, () => {
    people = each(4, 6)
    result = run_command("r.rules --people {people}")
    expect verdict_lines(result)
      == ["BROKEN    appoint breaks three_wards in a world of 4 people and 4 Code records"]
    expect result == run_command("r.rules --people {people} --up-to Code={people}")
  })
}

test "--help gives the default for other kinds" with scenarios {
  with_rules("", () => {
    expect run_command("--help").stdout.contains("as --people, or 3 if that's more")
  })
}

test "--help explains promises" with scenarios {
  with_rules("", () => {
    expect run_command("--help").stdout.contains("before code(p, c) implies code(p, c)")
  })
}

test "the largest limits are accepted, and the search stops once everything is broken"
    with scenarios {
  with_rules(homes + departures + careless_move, () => {
    command = "r.rules --operation move --up-to Address=3"
    expect run_command("{command} --people 72057594037927935").exit_code == 1
    expect run_command("{command} --people 72057594037927936").exit_code == 2
  })
}

test "an option that names nothing in the file is refused" with scenarios {
  with_rules(homes + departures, () => {
    expect run_command("r.rules --operation leave --operation lave")
      == refusal("regcheck: the file has no operation `lave`")
    expect run_command("r.rules --up-to Town=2") == refusal("regcheck: the file has no kind `Town`")
    expect run_command("r.rules --up-to Person=2")
      == refusal("regcheck: use --people for the number of people")
    setting = each("Address", "Address=", "Address=-1", "Address=x")
    expect run_command("r.rules --up-to {setting}")
      == refusal("regcheck: --up-to takes KIND=N, not `{setting}`")
  })
}

test "the last --up-to for a kind counts" with scenarios {
  with_rules(homes + departures + careless_move, () => {
    command = "r.rules --operation move"
    expect run_command("{command} --up-to Address=2 --up-to Address=1").exit_code == 0
    expect run_command("{command} --up-to Address=1 --up-to Address=2").exit_code == 1
  })
}

test "limits of zero are searched and stated" with scenarios {
  with_rules(homes + departures, () => {
    expect run_command("r.rules --operation leave --people 0 --up-to Address=0") == CommandResult {
      exit_code: 3,
      stdout: "UNTESTED  leave can't run in any valid world of up to 0 people and 0 Address records\n",
    }
  })
}

test "conditions that contradict each other clear nothing" with scenarios {
  contradiction = "condition always: resides(_, _) condition never: not resides(_, _)"
  with_rules(homes + departures + contradiction, () => {
    result = run_command("r.rules")
    expect result.exit_code == 3
    expect verdict_lines(result).map(line => line.starts_with("UNTESTED")) == [true, true]
  })
}

test "a condition below a comment is checked when lines end in a carriage return" with scenarios {
  source = homes + departures + "# Someone has a home.\ncondition housed: resides(_, _)\n"
  with_rules(source.replace("\n", "\r"), () => {
    result = run_command("r.rules --operation leave")
    expect verdict_lines(result)
      == ["BROKEN    leave breaks housed in a world of 1 person and 1 Address record"]
    expect result.exit_code == 1
  })
}

test "a line break that only some editors show can't hide a condition in a comment" with scenarios {
  source = homes + departures + "# Someone has a home.\u{2028}condition housed: resides(_, _)"
  with_rules(source, () => {
    expect run_command("r.rules")
      == refusal("r.rules:6:22: only some editors start a new line here. Use a plain line break")
  })
}

test "a name is the same whether or not its accents are separate characters" with scenarios {
  with_rules(accented, () => {
    (operation, kind) = each(("tühista", "Tõend"), ("tu\u{308}hista", "To\u{303}end"))
    expect run_command("r.rules --operation {operation} --up-to {kind}=2") == CommandResult {
      stdout: "CLEAN     tühista keeps the condition in every world of up to 4 people and 2 Tõend records\n",
    }
  })
}

test "an operation's own promise binds it alone" with scenarios {
  source = """
    relation guardian(guardian, ward: Person)
    condition not_own_guardian: no p: Person | guardian(p, p)
    operation hand_over(from, to, w: Person) \{
      require guardian(from, w) and to != from and to != w
      remove guardian(from, w)
      promise handed_over: guardian(to, w) and not guardian(from, w)
    }
    operation hand_over_fully(from, to, w: Person) \{
      require guardian(from, w) and to != from and to != w
      remove guardian(from, w)
      add guardian(to, w)
      promise handed_over: guardian(to, w) and not guardian(from, w)
      promise others_untouched: all g, x: Person | x != w implies (guardian(g, x) iff before guardian(g, x))
    }
    operation resign(g: Person) \{
      remove guardian(g, _)
    }
    """
  with_rules(source, () => {
    expect run_command("r.rules") == CommandResult {
      exit_code: 1,
      stdout: """
        BROKEN    hand_over breaks handed_over in a world of 3 people

          Operation  hand_over(from = Person1, to = Person2, w = Person3)
          Promise    guardian(to, w) and not guardian(from, w)

          guardian
            BEFORE             |  AFTER
            guardian  ward     |  guardian  ward
            Person1   Person3  |                  (removed)

                  hand_over keeps the condition in every world of up to 4 people
        CLEAN     hand_over_fully keeps the condition and both promises in every world of up to 4 people
        CLEAN     resign keeps the condition in every world of up to 4 people

        """,
    }
  })
}

test "a top-level promise binds the operations above it" with scenarios {
  source = """
    kind Code
    relation alive(person: Person)
    relation code(person: Person, code: Code)
    condition living_have_a_code: all p: Person | alive(p) implies code(p, _)
    condition code_is_unique: all c: Code | at most 1 p: Person | code(p, c)
    operation register_birth(p: Person, c: Code) \{
      require not code(p, _) and not code(_, c)
      add alive(p)
      add code(p, c)
    }
    operation register_death(p: Person) \{
      require alive(p)
      remove alive(p)
      remove code(p, _)
    }
    promise code_is_for_life: all p: Person, c: Code | before code(p, c) implies code(p, c)
    promise dead_stay_dead: no p: Person | before code(p, _) and not before alive(p) and alive(p)
    """
  with_rules(source, () => {
    expect run_command("r.rules --people 3") == CommandResult {
      exit_code: 1,
      stdout: """
        CLEAN     register_birth keeps both conditions and both promises in every world of up to 3 people and 3 Code records
        BROKEN    register_death breaks code_is_for_life in a world of 1 person and 1 Code record

          Operation  register_death(p = Person1)
          Promise    all p: Person, c: Code | before code(p, c) implies code(p, c)
          Fails for  p = Person1, c = Code1

          alive
            BEFORE   |  AFTER
            person   |  person
            Person1  |          (removed)

          code
            BEFORE          |  AFTER
            person   code   |  person  code
            Person1  Code1  |                (removed)

                  register_death keeps both conditions and the other promise in every world of up to 3 people and 3 Code records

        """,
    }
  })
}

test "an operation that changes nothing is broken if it breaks a promise" with scenarios {
  source = """
    relation alive(person: Person)
    relation adult(person: Person)
    condition adults_are_alive: all p: Person | adult(p) implies alive(p)
    operation come_of_age(p: Person) \{
      require alive(p)
      add adult(p) where adult(p)
      promise is_adult: adult(p)
    }
    operation confirm(p: Person) \{
      require adult(p)
      add adult(p)
      promise is_adult: adult(p)
    }
    operation never(p: Person) \{
      require adult(p) and not alive(p)
      add alive(p)
      promise is_minor: not adult(p)
    }
    """
  with_rules(source, () => {
    expect run_command("r.rules") == CommandResult {
      exit_code: 1,
      stdout: """
        BROKEN    come_of_age breaks is_adult in a world of 1 person

          Operation  come_of_age(p = Person1)
          Promise    adult(p)

          alive (unchanged)
            BEFORE   |  AFTER
            person   |  person
            Person1  |  Person1

          Empty before and after: adult

                  come_of_age keeps the condition in every world of up to 4 people
        UNTESTED  confirm can run, but changes nothing in any valid world of up to 4 people
        UNTESTED  never can't run in any valid world of up to 4 people

        """,
    }
  })
}

test "a clean line counts the promises that bind the operation" with scenarios {
  source = """
    relation alive(person: Person)
    relation guardian(guardian, ward: Person)
    condition not_own_guardian: no p: Person | guardian(p, p)
    condition guardians_are_alive: all g: Person | guardian(g, _) implies alive(g)
    promise nobody_is_revived: all p: Person | alive(p) implies before alive(p)
    operation appoint(g, w: Person) \{
      require g != w and alive(g) and not guardian(_, w)
      add guardian(g, w)
      promise one_guardian: exactly 1 x: Person | guardian(x, w)
      promise was_unguarded: not before guardian(_, w)
    }
    operation resign(g: Person) \{
      remove guardian(g, _)
    }
    """
  with_rules(source, () => {
    expect run_command("r.rules --people 3") == CommandResult {
      stdout: """
        CLEAN     appoint keeps both conditions and all 3 promises in every world of up to 3 people
        CLEAN     resign keeps both conditions and the promise in every world of up to 3 people

        """,
    }
  })
}

test "conditions are reported first, then top-level promises, and then an operation's own"
    with scenarios {
  source = """
    relation alive(person: Person)
    relation adult(person: Person)
    operation erase(p: Person) \{
      require adult(p)
      remove alive(p)
      promise is_gone: not alive(p)
      promise leaves_no_trace: not adult(p)
    }
    promise nobody_vanishes: all p: Person | before alive(p) implies alive(p)
    promise nobody_gets_younger: all p: Person | before adult(p) implies adult(p)
    condition adults_are_alive: all p: Person | adult(p) implies alive(p)
    condition few_adults: at most 3 p: Person | adult(p)
    """
  with_rules(source, () => {
    expect run_command("r.rules") == CommandResult {
      exit_code: 1,
      stdout: """
        BROKEN    erase breaks adults_are_alive in a world of 1 person

          Operation  erase(p = Person1)
          Condition  all p: Person | adult(p) implies alive(p)
          Fails for  p = Person1

          alive
            BEFORE   |  AFTER
            person   |  person
            Person1  |          (removed)

          adult (unchanged)
            BEFORE   |  AFTER
            person   |  person
            Person1  |  Person1

        BROKEN    erase breaks nobody_vanishes in a world of 1 person

          Operation  erase(p = Person1)
          Promise    all p: Person | before alive(p) implies alive(p)
          Fails for  p = Person1

          alive
            BEFORE   |  AFTER
            person   |  person
            Person1  |          (removed)

          adult (unchanged)
            BEFORE   |  AFTER
            person   |  person
            Person1  |  Person1

        BROKEN    erase breaks leaves_no_trace in a world of 1 person

          Operation  erase(p = Person1)
          Promise    not adult(p)

          alive
            BEFORE   |  AFTER
            person   |  person
            Person1  |          (removed)

          adult (unchanged)
            BEFORE   |  AFTER
            person   |  person
            Person1  |  Person1

                  erase keeps the other condition and the other 2 promises in every world of up to 4 people

        """,
    }
  })
}

test "a file needs no condition, and can use `promise` and `before` as names" with scenarios {
  source = """
    relation parent(parent, child: Person)
    relation before(a, b: Person)
    operation skip_generation(before, promise, c: Person) \{
      require before != promise and promise != c and c != before
      require parent(before, promise) and parent(promise, c)
      remove parent(promise, c)
      add parent(before, c)
      promise promise: before parent+(before, c) and parent(before, c)
      promise keeps_ancestors: all a: Person | before parent+(a, c) implies parent+(a, c)
    }
    operation swap(a, b: Person) \{
      require a != b and before(a, b) and not before(b, a)
      remove before(a, b)
      add before(b, a)
      promise was_first: before before(a, b) and not before before(b, a)
      promise is_second: before(b, a) and not before(a, b)
      promise same_parents: all x, y: Person | parent(x, y) iff before parent(x, y)
    }
    """
  with_rules(source, () => {
    expect run_command("r.rules --people 3") == CommandResult {
      exit_code: 1,
      stdout: """
        BROKEN    skip_generation breaks keeps_ancestors in a world of 3 people

          Operation  skip_generation(before = Person1, promise = Person2, c = Person3)
          Promise    all a: Person | before parent+(a, c) implies parent+(a, c)
          Fails for  a = Person2

          parent
            BEFORE            |  AFTER
            parent   child    |  parent   child
            Person1  Person2  |  Person1  Person2
                              |  Person1  Person3  (added)
            Person2  Person3  |                    (removed)

          Empty before and after: before

                  skip_generation keeps the other promise in every world of up to 3 people
        CLEAN     swap keeps all 3 promises in every world of up to 3 people

        """,
    }
  })
}

test "`before` in a prerequisite is a mistake" with scenarios {
  source = """
    relation alive(person: Person)
    promise nobody_is_revived: all p: Person | alive(p) implies before alive(p)
    operation register_death(p: Person) \{
      require before alive(p)
      remove alive(p)
    }
    """
  with_rules(source, () => {
    expect run_command("r.rules") == refusal("r.rules:4:11: only a promise can use `before`")
  })
}

test "an operation with nothing to keep is refused" with scenarios {
  source = """
    relation alive(person: Person)
    operation register_death(p: Person) \{
      remove alive(p)
      promise is_dead: not alive(p)
    }
    operation register_birth(p: Person) \{
      add alive(p)
    }
    """
  with_rules(source, () => {
    expect run_command("r.rules") == refusal(
      "regcheck: the file has no conditions to check, and `register_birth` has no promise to keep"
    )
  })
}

test "the first operation with nothing to keep is named, whichever is chosen" with scenarios {
  source = """
    relation alive(person: Person)
    operation bound() \{ remove alive(_) promise gone: not alive(_) }
    operation first() \{}
    operation second() \{}
    """
  with_rules(source, () => {
    expect run_command("r.rules --operation {each("bound", "second")}") == refusal(
      "regcheck: the file has no conditions to check, and `first` has no promise to keep"
    )
  })
}

test "a promise with no operation to bind is refused" with scenarios {
  with_rules("relation alive(p: Person) promise someone: alive(_)", () => {
    expect run_command("r.rules") == refusal("regcheck: the file has no operations to check")
  })
}

test "the search stops once every promise is broken, even if no row has changed" with scenarios {
  with_rules("relation alive(p: Person) operation idle() \{ promise someone: alive(_) }", () => {
    result = run_command("r.rules --people 72057594037927935")
    expect verdict_lines(result) == ["BROKEN    idle breaks someone in a world of 0 people"]
    expect result.exit_code == 1
  })
}

test "a known fault that's skipped is listed, and doesn't fail the check" with scenarios {
  with_rules(marriages, () => {
    expect run_command("r.rules --skip one_spouse") == CommandResult {
      stdout: """
        SKIPPED   one_spouse
        CLEAN     marry keeps the other 2 conditions and the promise in every world of up to 4 people

        """,
    }
  })
}

test "skipping one fault doesn't hide another" with scenarios {
  with_rules(appointments, () => {
    expect run_command("r.rules --skip one_guardian --people 3") == CommandResult {
      exit_code: 1,
      stdout: """
        SKIPPED   one_guardian
        BROKEN    appoint breaks not_own_guardian in a world of 1 person

          Operation  appoint(g = Person1, w = Person1)
          Condition  no p: Person | guardian(p, p)
          Fails for  p = Person1

          guardian
            BEFORE          |  AFTER
            guardian  ward  |  guardian  ward
                            |  Person1   Person1  (added)

                  appoint keeps both promises in every world of up to 3 people

        """,
    }
  })
}

test "each skipped name is listed once, in the order first given" with scenarios {
  with_rules(appointments, () => {
    options =
      "--skip one_guardian --skip guardians_stay --skip not_own_guardian --skip one_guardian"
    expect run_command("r.rules {options}") == CommandResult {
      stdout: """
        SKIPPED   one_guardian
        SKIPPED   guardians_stay
        SKIPPED   not_own_guardian
        CLEAN     appoint keeps the other promise in every world of up to 4 people

        """,
    }
  })
}

test "a name skips every operation's own promise of that name" with scenarios {
  with_rules(life_events, () => {
    expect run_command("r.rules --skip done") == CommandResult {
      stdout: """
        SKIPPED   done
        CLEAN     register_birth keeps the other promise in every world of up to 4 people
        CLEAN     come_of_age keeps the other 2 promises in every world of up to 4 people
        CLEAN     register_death keeps both promises in every world of up to 4 people

        """,
    }
  })
}

test "an operation that changes nothing is untested if its broken promise is skipped"
    with scenarios {
  source = """
    operation leave(p: Person) \{
      remove resides(p, _)
      promise has_left: not resides(p, _)
    }
    operation move(p: Person, to: Address) \{
      add resides(p, to) where p != p
      promise has_moved: resides(p, to)
    }
    """
  with_rules(homes + source, () => {
    expect run_command("r.rules --skip has_moved --people 2 --up-to Address=2") == CommandResult {
      exit_code: 3,
      stdout: """
        SKIPPED   has_moved
        CLEAN     leave keeps the condition and the promise in every world of up to 2 people and 2 Address records
        UNTESTED  move can run, but changes nothing in any valid world of up to 2 people and 2 Address records

        """,
    }
  })
}

test "a skipped name is listed even if it binds no chosen operation" with scenarios {
  with_rules(life_events, () => {
    options = "--operation come_of_age --skip adults_stay --skip done --skip is_dead"
    expect run_command("r.rules {options}") == CommandResult {
      stdout: """
        SKIPPED   adults_stay
        SKIPPED   done
        SKIPPED   is_dead
        CLEAN     come_of_age keeps the other promise in every world of up to 4 people

        """,
    }
  })
}

test "skipping all that binds a chosen operation is refused, and the first is named"
    with scenarios {
  with_rules(life_events, () => {
    (options, name) = each(
      ("--skip is_dead --skip adults_stay", "register_death"),
      ("--skip is_dead --skip adults_stay --skip done", "register_birth"),
      (
        "--skip is_dead --skip adults_stay --skip done --skip lives --operation register_death --operation come_of_age",
        "come_of_age",
      ),
    )
    expect run_command("r.rules {options}")
      == refusal("regcheck: --skip leaves `{name}` with nothing to keep")
  })
}

test "skipping a name that no condition or promise has is refused" with scenarios {
  with_rules(marriages, () => {
    name = each("one_wife", "marry", "married", "One_spouse", "one_spouse,wed")
    expect run_command("r.rules --skip one_spouse --skip {name}")
      == refusal("regcheck: the file has no condition or promise `{name}`")
  })
}

test "a skipped name is the same whether or not its accents are separate characters"
    with scenarios {
  with_rules("{accented} promise muu: täitis(_, _) implies before täitis(_, _)", () => {
    expect run_command("r.rules --skip u\u{308}ks --skip üks") == CommandResult {
      stdout: """
        SKIPPED   üks
        CLEAN     tühista keeps the promise in every world of up to 4 people and 4 Tõend records

        """,
    }
  })
}

test "the search stops once everything that isn't skipped is broken" with scenarios {
  with_rules(appointments, () => {
    options = "--skip guardians_stay --skip appointed --skip one_guardian"
    result = run_command("r.rules {options} --people 72057594037927935")
    expect verdict_lines(result)[3..]
      == ["BROKEN    appoint breaks not_own_guardian in a world of 1 person"]
    expect result.exit_code == 1 and not result.stdout.contains(" keeps ")
  })
}

test "--help explains --skip" with scenarios {
  with_rules("", () => {
    help = run_command("--help").stdout
    expect help.contains("--skip NAME") and help.contains("still meets a skipped condition")
  })
}

test "a check ends with a note if no valid world has as many people as its limit" with scenarios {
  with_rules(coded_wards, () => {
    expect run_command("r.rules --people 30 --up-to Code=3") == CommandResult {
      stdout: """
        CLEAN     appoint keeps all 3 conditions in every world of up to 30 people and 3 Code records
        NOTE      no valid world within these limits has more than 3 people

        """,
    }
  })
}

test "the note follows an untested operation too, and goes by skipped conditions" with scenarios {
  source = """
    relation resident(p: Person)
    condition all_resident: all p: Person | resident(p)
    condition one_resident: at most 1 p: Person | resident(p)
    operation replace(old, new: Person) \{
      require old != new
      remove resident(old)
      add resident(new)
    }
    """
  with_rules(source, () => {
    expect run_command("r.rules --skip one_resident") == CommandResult {
      exit_code: 3,
      stdout: """
        SKIPPED   one_resident
        UNTESTED  replace can't run in any valid world of up to 4 people
        NOTE      no valid world within these limits has more than 1 person

        """,
    }
  })
}

test "the note goes by the largest valid world, even if some smaller sizes have none"
    with scenarios {
  source = """
    relation married(a, b: Person)
    relation abroad(p: Person)
    condition mutual: all a, b: Person | married(a, b) implies a != b and married(b, a)
    condition all_married: all p: Person | exactly 1 s: Person | married(p, s)
    operation emigrate(p: Person) \{ add abroad(p) }
    """
  with_rules(source, () => {
    expect run_command("r.rules") == CommandResult {
      stdout: "CLEAN     emigrate keeps both conditions in every world of up to 4 people\n",
    }

    (people, most) = each((5, 4), (1, 0))
    expect verdict_lines(run_command("r.rules --people {people}"))[1..]
      == ["NOTE      no valid world within these limits has more than {most} people"]
  })
}

test "the note comes once, at the end, and only if some report states the limits" with scenarios {
  source = """
    relation resident(p: Person)
    relation abroad(p: Person)
    condition all_resident: (all p: Person | resident(p)) and at most 2 p: Person | resident(p)
    operation emigrate(p: Person) \{ add abroad(p) }
    operation expel(p: Person) \{ remove resident(p) }
    """
  with_rules(source, () => {
    broken = "BROKEN    expel breaks all_resident in a world of 1 person"
    expect verdict_lines(run_command("r.rules --operation expel")) == [broken]
    expect verdict_lines(run_command("r.rules")) == [
      "CLEAN     emigrate keeps the condition in every world of up to 4 people",
      broken,
      "NOTE      no valid world within these limits has more than 2 people",
    ]
  })
}

test "a real population is refused if another kind would follow it" with scenarios {
  with_rules(homes + careless_move, () => {
    options = each("--people 1300000", "--up-to Address=1000000000")
    expect run_command("r.rules {options}") == refusal(
      "regcheck: the limit for `Address` can't be above 10,000. Use --up-to Address=N to set a lower one"
    )
  })
}

test "the first kind in the file whose limit is above 10,000 is named" with scenarios {
  with_rules(homes + careful_move + "kind Code", () => {
    (options, name) = each(
      ("--people 10001", "Address"),
      ("--people 10001 --up-to Address=10000", "Code"),
      ("--up-to Code=10001 --up-to Address=10001", "Address"),
      ("--up-to Code=3 --up-to Code=10001", "Code"),
      ("--up-to Code=99999999999999999999", "Code"),
      ("--up-to Code=99999999999999999999 --up-to Address=10001", "Address"),
    )
    expect run_command("r.rules {options}") == refusal(
      "regcheck: the limit for `{name}` can't be above 10,000. Use --up-to {name}=N to set a lower one"
    )
  })
}

test "a real population is accepted if each other kind ends up with a low limit" with scenarios {
  with_rules(homes + departures + careless_move, () => {
    options = "--operation move --people 1300000 --up-to Address=10001 --up-to Address=3"
    expect verdict_lines(run_command("r.rules {options}"))
      == ["BROKEN    move breaks one_home in a world of 1 person and 2 Address records"]
  })
}

test "--help gives the highest limit for other kinds" with scenarios {
  with_rules("", () => {
    expect run_command("--help").stdout.contains("above {max_others.with_commas()}")
  })
}

test "a name may have marks that don't join their letter into one character" with scenarios {
  source = """
    relation kot\u{301}(p: Person)
    condition नाम: no p: Person | kot\u{301}(p)
    operation o(p: Person) \{ add kot\u{301}(p) }
    """
  with_rules(source, () => {
    expect run_command("r.rules") == CommandResult {
      exit_code: 1,
      stdout: """
        BROKEN    o breaks नाम in a world of 1 person

          Operation  o(p = Person1)
          Condition  no p: Person | kot\u{301}(p)
          Fails for  p = Person1

          kot\u{301}
            BEFORE  |  AFTER
            p       |  p
                    |  Person1  (added)


        """,
    }
  })
}

test "a name with marks works in an option, a table and a message" with scenarios {
  source = """
    kind नाम
    relation r(x: नाम)
    condition kot\u{301}: no x: नाम | r(x)
    condition c: no x: नाम | r(x)
    operation काम(x: नाम) \{ add r(x) }
    """
  with_rules(source, () => {
    result = run_command("r.rules --operation काम --up-to नाम=2 --skip kot\u{301}")
    expect verdict_lines(result)
      == ["SKIPPED   kot\u{301}", "BROKEN    काम breaks c in a world of 0 people and 1 नाम record"]
    expect result.stdout.contains("|  नाम1   (added)")
    expect run_command("r.rules --up-to नाम=10001") == refusal(
      "regcheck: the limit for `नाम` can't be above 10,000. Use --up-to नाम=N to set a lower one"
    )
  })
}
