// Tests what is said of each operation, and the exit code that those verdicts add up to.
import server/scenarios { CommandResult, run_command }
import ../main { careful_move, careless_move, departures, homes, verdict_lines, with_rules }

test "a clean run states its size, and exits with 0" with scenarios {
  with_rules(homes + departures, () => {
    size = "in every world of up to 4 people and 4 Address records"
    expect run_command("r.rules") == CommandResult {
      stdout: "CLEAN     leave keeps the condition {size}\nCLEAN     evict keeps the condition {size}\n",
    }
  })
}

test "an operation that can't run exits with 3, unless another is broken" with scenarios {
  (source, exit_code) = each((homes + departures, 3), (homes + departures + careless_move, 1))
  with_rules(source, () => {
    expect run_command("r.rules --people 1").exit_code == exit_code
  })
}

test "conditions that contradict each other clear nothing" with scenarios {
  contradiction = "condition always: resides(_, _) condition never: not resides(_, _)"
  with_rules(homes + departures + contradiction, () => {
    result = run_command("r.rules")
    expect result.exit_code == 3
    expect verdict_lines(result).map(line => line.starts_with("UNTESTED")) == [true, true]
  })
}

const mistyped = """
  relation guardian(guardian, ward: Person)
  condition no_cycle: no p: Person | guardian+(p, p)
  operation hand_over(from, to: Person) \{
    require from != to and guardian(from, _)
    add guardian(to, w) for w: Person where guardian(from, w) and guardian(w, from)
  }
  operation resign(g: Person) \{
    remove guardian(g, _)
    add guardian(g, w) for w: Person where guardian(w, w)
  }
  """

test "an operation whose `where` never holds is untested, but one idle line is fine"
    with scenarios {
  with_rules(mistyped, () => {
    expect run_command("r.rules") == CommandResult {
      exit_code: 3,
      stdout: """
        UNTESTED  hand_over can run, but changes nothing in any valid world of up to 4 people
        CLEAN     resign keeps the condition in every world of up to 4 people

        """,
    }
  })
}

test "only the chosen operations decide the exit code" with scenarios {
  with_rules(mistyped, () => {
    expect run_command("r.rules --operation resign").exit_code == 0
    expect run_command("r.rules --operation hand_over").exit_code == 3
  })
}

test "each way of changing nothing is untested, and any changed row is enough" with scenarios {
  source = """
    relation alive(person: Person)
    relation adult(person: Person)
    relation checked(person: Person)
    condition adults_are_alive: all p: Person | adult(p) implies alive(p)
    operation add_again(p: Person) \{ require adult(p) add alive(p) }
    operation remove_absent(p: Person) \{ require not alive(p) remove adult(p) }
    operation put_back(p: Person) \{ require alive(p) remove alive(p) add alive(p) }
    operation look_up(p: Person) \{ require alive(p) }
    operation never(p: Person) \{ require adult(p) and not alive(p) add checked(p) }
    operation tick(p: Person) \{ add checked(p) }
    """
  with_rules(source, () => {
    expect run_command("r.rules") == CommandResult {
      exit_code: 3,
      stdout: """
        UNTESTED  add_again can run, but changes nothing in any valid world of up to 4 people
        UNTESTED  remove_absent can run, but changes nothing in any valid world of up to 4 people
        UNTESTED  put_back can run, but changes nothing in any valid world of up to 4 people
        UNTESTED  look_up can run, but changes nothing in any valid world of up to 4 people
        UNTESTED  never can't run in any valid world of up to 4 people
        CLEAN     tick keeps the condition in every world of up to 4 people

        """,
    }
  })
}

test "a change counts in a world of any size within the limits, and no larger" with scenarios {
  source = """
    relation guardian(guardian, ward: Person)
    condition not_own_guardian: no p: Person | guardian(p, p)
    operation drop_second_ward(g, keep: Person) \{
      require guardian(g, keep)
      remove guardian(g, w) for w: Person where w != keep
    }
    operation only_in_a_pair(g, w: Person) \{
      require g != w
      add guardian(g, w) where exactly 2 p: Person | p = p
    }
    """
  with_rules(source, () => {
    expect run_command("r.rules --people 2") == CommandResult {
      exit_code: 3,
      stdout: """
        UNTESTED  drop_second_ward can run, but changes nothing in any valid world of up to 2 people
        CLEAN     only_in_a_pair keeps the condition in every world of up to 2 people

        """,
    }

    expect run_command("r.rules --people 3") == CommandResult {
      stdout: """
        CLEAN     drop_second_ward keeps the condition in every world of up to 3 people
        CLEAN     only_in_a_pair keeps the condition in every world of up to 3 people

        """,
    }
  })
}

test "an operation that changes nothing states the size of every kind" with scenarios {
  with_rules(homes + careful_move + "kind Code", () => {
    expect run_command("r.rules --up-to Address=1 --people 6") == CommandResult {
      exit_code: 3,
      stdout: """
        UNTESTED  move can run, but changes nothing in any valid world of up to 6 people, 1 Address record and 6 Code records

        """,
    }
  })
}

test "a broken operation outranks one that changes nothing" with scenarios {
  source = """
    relation alive(person: Person)
    relation adult(person: Person)
    condition adults_are_alive: all p: Person | adult(p) implies alive(p)
    operation die(p: Person) \{ remove alive(p) }
    operation look_up(p: Person) \{ require alive(p) }
    """
  with_rules(source, () => {
    expect run_command("r.rules") == CommandResult {
      exit_code: 1,
      stdout: """
        BROKEN    die breaks adults_are_alive in a world of 1 person

          Operation  die(p = Person1)
          Condition  all p: Person | adult(p) implies alive(p)
          Fails for  p = Person1

          alive
            BEFORE   |  AFTER
            person   |  person
            Person1  |          (removed)

          adult (unchanged)
            BEFORE   |  AFTER
            person   |  person
            Person1  |  Person1

        UNTESTED  look_up can run, but changes nothing in any valid world of up to 4 people

        """,
    }
  })
}
