// Tests which counterexample is shown, when there are several.
import server/scenarios { CommandResult, run_command }
import ../main { with_rules }

test "arguments after the third are shown like the first three" with scenarios {
  source = """
    relation guardian(guardian, ward: Person)
    condition not_own_guardian: no p: Person | guardian(p, p)
    operation appoint(judge, clerk, applicant, g, w: Person) \{
      require judge != g and clerk != g and applicant != g
      add guardian(g, w)
    }
    """
  with_rules(source, () => {
    expect run_command("r.rules --people 3") == CommandResult {
      exit_code: 1,
      stdout: """
        BROKEN    appoint breaks not_own_guardian in a world of 2 people

          Operation  appoint(judge = Person1, clerk = Person1, applicant = Person1, g = Person2, w = Person2)
          Condition  no p: Person | guardian(p, p)
          Fails for  p = Person2

          guardian
            BEFORE          |  AFTER
            guardian  ward  |  guardian  ward
                            |  Person2   Person2  (added)


        """,
    }
  })
}

test "a count is broken by the fewest people that it takes" with scenarios {
  source = """
    relation judge(person: Person)
    condition two_judges: at most 2 p: Person | judge(p)
    operation replace(leaving, coming: Person) \{
      require leaving != coming
      remove judge(leaving)
      add judge(coming)
    }
    operation replace_sitting(leaving, coming: Person) \{
      require judge(leaving)
      remove judge(leaving)
      add judge(coming)
    }
    """
  with_rules(source, () => {
    expect run_command("r.rules --people 6") == CommandResult {
      exit_code: 1,
      stdout: """
        BROKEN    replace breaks two_judges in a world of 4 people

          Operation  replace(leaving = Person1, coming = Person2)
          Condition  at most 2 p: Person | judge(p)

          judge
            BEFORE   |  AFTER
            person   |  person
                     |  Person2  (added)
            Person3  |  Person3
            Person4  |  Person4

        CLEAN     replace_sitting keeps the condition in every world of up to 6 people

        """,
    }
  })
}

test "a counterexample has the fewest of the first kind, even if it needs more of the next"
    with scenarios {
  source = """
    kind Address
    kind Code
    relation listed(person: Person)
    condition small: listed(_) implies (at most 1 a: Address | a = a) and (at most 2 c: Code | c = c)
    operation list(p: Person) \{ add listed(p) }
    """
  with_rules(source, () => {
    expect run_command("r.rules") == CommandResult {
      exit_code: 1,
      stdout: """
        BROKEN    list breaks small in a world of 1 person, 0 Address records and 3 Code records

          Operation  list(p = Person1)
          Condition  listed(_) implies (at most 1 a: Address | a = a) and (at most 2 c: Code | c = c)

          listed
            BEFORE  |  AFTER
            person  |  person
                    |  Person1  (added)


        """,
    }
  })
}
