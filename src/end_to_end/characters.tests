// Tests line breaks, accents and other scripts, in files and in options.
import server/scenarios { CommandResult, run_command }
import ../main { departures, homes, refusal, verdict_lines, with_rules }

test "a condition below a comment is checked when lines end in a carriage return" with scenarios {
  source = homes + departures + "# Someone has a home.\ncondition housed: resides(_, _)\n"
  with_rules(source.replace("\n", "\r"), () => {
    result = run_command("r.rules --operation leave")
    expect verdict_lines(result)
      == ["BROKEN    leave breaks housed in a world of 1 person and 1 Address record"]
    expect result.exit_code == 1
  })
}

test "a line break that only some editors show can't hide a condition in a comment" with scenarios {
  source = homes + departures + "# Someone has a home.\u{2028}condition housed: resides(_, _)"
  with_rules(source, () => {
    expect run_command("r.rules")
      == refusal("r.rules:6:22: only some editors start a new line here. Use a plain line break")
  })
}

// Text that's copied from a PDF or a Mac's file name can have each accent as a separate character.
const accented = """
  kind Tõend
  relation ta\u{308}itis(person: Person, what: To\u{303}end)
  condition üks: all p: Person | at most 1 t: Tõend | täitis(p, t)
  operation tu\u{308}hista(p: Person) \{ remove täitis(p, _) }
  """

test "a name is the same whether or not its accents are separate characters" with scenarios {
  with_rules(accented, () => {
    (operation, kind) = each(("tühista", "Tõend"), ("tu\u{308}hista", "To\u{303}end"))
    expect run_command("r.rules --operation {operation} --up-to {kind}=2") == CommandResult {
      stdout: "CLEAN     tühista keeps the condition in every world of up to 4 people and 2 Tõend records\n",
    }
  })
}

test "a skipped name is the same whether or not its accents are separate characters"
    with scenarios {
  with_rules("{accented} promise muu: täitis(_, _) implies before täitis(_, _)", () => {
    expect run_command("r.rules --skip u\u{308}ks --skip üks") == CommandResult {
      stdout: """
        SKIPPED   üks
        CLEAN     tühista keeps the promise in every world of up to 4 people and 4 Tõend records

        """,
    }
  })
}

test "a name may have marks that don't join their letter into one character" with scenarios {
  source = """
    relation kot\u{301}(p: Person)
    condition नाम: no p: Person | kot\u{301}(p)
    operation o(p: Person) \{ add kot\u{301}(p) }
    """
  with_rules(source, () => {
    expect run_command("r.rules") == CommandResult {
      exit_code: 1,
      stdout: """
        BROKEN    o breaks नाम in a world of 1 person

          Operation  o(p = Person1)
          Condition  no p: Person | kot\u{301}(p)
          Fails for  p = Person1

          kot\u{301}
            BEFORE  |  AFTER
            p       |  p
                    |  Person1  (added)


        """,
    }
  })
}

test "a name with marks works in an option, a table and a message" with scenarios {
  source = """
    kind नाम
    relation r(x: नाम)
    condition kot\u{301}: no x: नाम | r(x)
    condition c: no x: नाम | r(x)
    operation काम(x: नाम) \{ add r(x) }
    """
  with_rules(source, () => {
    result = run_command("r.rules --operation काम --up-to नाम=2 --skip kot\u{301}")
    expect verdict_lines(result)
      == ["SKIPPED   kot\u{301}", "BROKEN    काम breaks c in a world of 0 people and 1 नाम record"]
    expect result.stdout.contains("|  नाम1   (added)")
    expect run_command("r.rules --up-to नाम=10001") == refusal(
      "regcheck: the limit for `नाम` can't be above 10,000. Use --up-to नाम=N to set a lower one"
    )
  })
}
