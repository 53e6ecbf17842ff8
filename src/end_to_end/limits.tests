// Tests --people and --up-to: their defaults, what they search, and how high they can go.
import server/scenarios { CommandResult, run_command }
import ../main {
  careful_move, careless_move, coded_wards, departures, homes, refusal, verdict_lines, with_rules,
}

test "a kind that no --up-to names goes as far as people do, and at least to 3" with scenarios {
  with_rules(homes + careful_move + "kind Code", () => {
    (options, size) = each(
      ("", "4 people, 4 Address records and 4 Code records"),
      ("--people 1", "1 person, 3 Address records and 3 Code records"),
      ("--people 2", "2 people, 3 Address records and 3 Code records"),
      ("--people 3", "3 people, 3 Address records and 3 Code records"),
      ("--people 6", "6 people, 6 Address records and 6 Code records"),
      ("--people 6 --up-to Address=2", "6 people, 2 Address records and 6 Code records"),
      ("--up-to Address=2 --people 6", "6 people, 2 Address records and 6 Code records"),
      ("--up-to Code=7 --people 5", "5 people, 5 Address records and 7 Code records"),
      ("--up-to Code=3 --people 5", "5 people, 5 Address records and 3 Code records"),
      ("--up-to Code=0", "4 people, 4 Address records and 0 Code records"),
    )
    expect run_command("r.rules {options}".trim()) == CommandResult {
      stdout: "CLEAN     move keeps the condition in every world of up to {size}\n",
    }
  })
}

test "a fault that needs four of another kind is found by default" with scenarios {
  source = """
    kind Code
    relation reserved(code: Code)
    condition three_reserved: at most 3 c: Code | reserved(c)
    operation reserve(c: Code) \{ add reserved(c) }
    """
  with_rules(source, () => {
    expect run_command("r.rules") == CommandResult {
      exit_code: 1,
      stdout: """
        BROKEN    reserve breaks three_reserved in a world of 0 people and 4 Code records

          Operation  reserve(c = Code1)
          Condition  at most 3 c: Code | reserved(c)

          reserved
            BEFORE  |  AFTER
            code    |  code
                    |  Code1  (added)
            Code2   |  Code2
            Code3   |  Code3
            Code4   |  Code4


        """,
    }
  })
}

test "everyone can have a code of their own, as if the limit were given by hand" with scenarios {
  with_rules(coded_wards, () => {
    people = each(4, 6)
    result = run_command("r.rules --people {people}")
    expect verdict_lines(result)
      == ["BROKEN    appoint breaks three_wards in a world of 4 people and 4 Code records"]
    expect result == run_command("r.rules --people {people} --up-to Code={people}")
  })
}

test "--up-to sets how many of another kind are tried, and the result says so" with scenarios {
  with_rules(homes + departures + careless_move, () => {
    expect run_command("r.rules --operation move --people 2 --up-to Address=1") == CommandResult {
      stdout: "CLEAN     move keeps the condition in every world of up to 2 people and 1 Address record\n",
    }

    expect verdict_lines(run_command("r.rules --operation move --up-to Address=2"))
      == ["BROKEN    move breaks one_home in a world of 1 person and 2 Address records"]
  })
}

test "the last --up-to for a kind counts" with scenarios {
  with_rules(homes + departures + careless_move, () => {
    command = "r.rules --operation move"
    expect run_command("{command} --up-to Address=2 --up-to Address=1").exit_code == 0
    expect run_command("{command} --up-to Address=1 --up-to Address=2").exit_code == 1
  })
}

test "limits of zero are searched and stated" with scenarios {
  with_rules(homes + departures, () => {
    expect run_command("r.rules --operation leave --people 0 --up-to Address=0") == CommandResult {
      exit_code: 3,
      stdout: "UNTESTED  leave can't run in any valid world of up to 0 people and 0 Address records\n",
    }
  })
}

test "the largest limits are accepted, and the search stops once everything is broken"
    with scenarios {
  with_rules(homes + departures + careless_move, () => {
    command = "r.rules --operation move --up-to Address=3"
    expect run_command("{command} --people 72057594037927935").exit_code == 1
    expect run_command("{command} --people 72057594037927936").exit_code == 2
  })
}

test "a real population is refused if another kind would follow it" with scenarios {
  with_rules(homes + careless_move, () => {
    options = each("--people 1300000", "--up-to Address=1000000000")
    expect run_command("r.rules {options}") == refusal(
      "regcheck: the limit for `Address` can't be above 10,000. Use --up-to Address=N to set a lower one"
    )
  })
}

test "a real population is accepted if each other kind ends up with a low limit" with scenarios {
  with_rules(homes + departures + careless_move, () => {
    options = "--operation move --people 1300000 --up-to Address=10001 --up-to Address=3"
    expect verdict_lines(run_command("r.rules {options}"))
      == ["BROKEN    move breaks one_home in a world of 1 person and 2 Address records"]
  })
}

test "the first kind in the file whose limit is above 10,000 is named" with scenarios {
  with_rules(homes + careful_move + "kind Code", () => {
    (options, name) = each(
      ("--people 10001", "Address"),
      ("--people 10001 --up-to Address=10000", "Code"),
      ("--up-to Code=10001 --up-to Address=10001", "Address"),
      ("--up-to Code=3 --up-to Code=10001", "Code"),
      ("--up-to Code=99999999999999999999", "Code"),
      ("--up-to Code=99999999999999999999 --up-to Address=10001", "Address"),
    )
    expect run_command("r.rules {options}") == refusal(
      "regcheck: the limit for `{name}` can't be above 10,000. Use --up-to {name}=N to set a lower one"
    )
  })
}

test "a later --up-to replaces a limit that's too high, unless it's too large to read"
    with scenarios {
  with_rules(homes + careless_move, () => {
    readable = each("10001", "+10001", "72057594037927935")
    expect run_command("r.rules --up-to Address={readable} --up-to Address=1") == CommandResult {
      stdout: "CLEAN     move keeps the condition in every world of up to 4 people and 1 Address record\n",
    }

    unreadable = each("72057594037927936", "99999999999999999999")
    expect run_command("r.rules --up-to Address={unreadable} --up-to Address=1") == refusal(
      "regcheck: the limit for `Address` can't be above 10,000. Use --up-to Address=N to set a lower one"
    )
  })
}
