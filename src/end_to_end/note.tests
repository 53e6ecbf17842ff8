// Tests the NOTE that ends a check if no valid world has as many people as the limit.
import server/scenarios { CommandResult, run_command }
import ../main { coded_wards, verdict_lines, with_rules }

test "a check ends with a note if no valid world has as many people as its limit" with scenarios {
  with_rules(coded_wards, () => {
    expect run_command("r.rules --people 30 --up-to Code=3") == CommandResult {
      stdout: """
        CLEAN     appoint keeps all 3 conditions in every world of up to 30 people and 3 Code records
        NOTE      no valid world within these limits has more than 3 people

        """,
    }
  })
}

test "the note follows an untested operation too, and goes by skipped conditions" with scenarios {
  source = """
    relation resident(p: Person)
    condition all_resident: all p: Person | resident(p)
    condition one_resident: at most 1 p: Person | resident(p)
    operation replace(old, new: Person) \{
      require old != new
      remove resident(old)
      add resident(new)
    }
    """
  with_rules(source, () => {
    expect run_command("r.rules --skip one_resident") == CommandResult {
      exit_code: 3,
      stdout: """
        SKIPPED   one_resident
        UNTESTED  replace can't run in any valid world of up to 4 people
        NOTE      no valid world within these limits has more than 1 person

        """,
    }
  })
}

test "the note goes by the largest valid world, even if some smaller sizes have none"
    with scenarios {
  source = """
    relation married(a, b: Person)
    relation abroad(p: Person)
    condition mutual: all a, b: Person | married(a, b) implies a != b and married(b, a)
    condition all_married: all p: Person | exactly 1 s: Person | married(p, s)
    operation emigrate(p: Person) \{ add abroad(p) }
    """
  with_rules(source, () => {
    expect run_command("r.rules") == CommandResult {
      stdout: "CLEAN     emigrate keeps both conditions in every world of up to 4 people\n",
    }

    (people, most) = each((5, 4), (1, 0))
    expect verdict_lines(run_command("r.rules --people {people}"))[1..]
      == ["NOTE      no valid world within these limits has more than {most} people"]
  })
}

test "the note comes once, at the end, and only if some report states the limits" with scenarios {
  source = """
    relation resident(p: Person)
    relation abroad(p: Person)
    condition all_resident: (all p: Person | resident(p)) and at most 2 p: Person | resident(p)
    operation emigrate(p: Person) \{ add abroad(p) }
    operation expel(p: Person) \{ remove resident(p) }
    """
  with_rules(source, () => {
    broken = "BROKEN    expel breaks all_resident in a world of 1 person"
    expect verdict_lines(run_command("r.rules --operation expel")) == [broken]
    expect verdict_lines(run_command("r.rules")) == [
      "CLEAN     emigrate keeps the condition in every world of up to 4 people",
      broken,
      "NOTE      no valid world within these limits has more than 2 people",
    ]
  })
}

test "the note follows a broken operation that keeps something" with scenarios {
  source = """
    relation paired(a, b: Person)
    relation abroad(person: Person)
    condition mutual: all a, b: Person | paired(a, b) implies a != b and paired(b, a)
    condition all_paired: all p: Person | exactly 1 q: Person | paired(p, q)
    condition one_abroad: at most 1 p: Person | abroad(p)
    operation emigrate(p: Person) \{ add abroad(p) }
    """
  with_rules(source, () => {
    expect run_command("r.rules --people 3") == CommandResult {
      exit_code: 1,
      stdout: """
        BROKEN    emigrate breaks one_abroad in a world of 2 people

          Operation  emigrate(p = Person1)
          Condition  at most 1 p: Person | abroad(p)

          paired (unchanged)
            BEFORE            |  AFTER
            a        b        |  a        b
            Person1  Person2  |  Person1  Person2
            Person2  Person1  |  Person2  Person1

          abroad
            BEFORE   |  AFTER
            person   |  person
                     |  Person1  (added)
            Person2  |  Person2

                  emigrate keeps the other 2 conditions in every world of up to 3 people
        NOTE      no valid world within these limits has more than 2 people

        """,
    }
  })
}
