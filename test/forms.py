#!/usr/bin/env -S python3 -B
"""Checks operations with many parameters, and expects the right verdict within seconds.

Each drawn one corrects some people's fields, from an old value to a new one, before witnesses. Its
arguments can coincide in far too many ways to try in turn, whether it's clean, broken or untested.
"""
import random
from pathlib import Path

from harness import drawn_from, expect_clean, run


def source(rng, flaw):
    """The flaw is in the first field, and its parameters can be anywhere in the list."""
    kinds = [f"K{n}" for n in range(rng.randint(1, 12))]
    people = [f"p{n}" for n in range(rng.randint(1, 8))]
    fields = range(rng.randint(12, 30))
    lines = [f"kind {kind}" for kind in kinds] + ["relation alive(p: Person)"]
    parameters = [f"{person}: Person" for person in people]
    needs, changes = [f"alive({person})" for person in people], []
    for n in fields:
        kind, person = rng.choice(kinds) if n else "K0", rng.choice(people)
        lines.append(f"relation r{n}(p: Person, x: {kind})")
        lines.append(f"condition c{n}: all p: Person | at most 1 x: {kind} | r{n}(p, x)")
        parameters.append(f"old{n}, new{n}: {kind}")
        needs.append(f"r{n}({person}, old{n})")
        changes.append(f"add r{n}({person}, new{n})")
        if n > 0 or flaw != "keeps the old value":
            changes.append(f"remove r{n}({person}, old{n})")
        if n == 0 and flaw == "can't run":
            needs.append(f"old0 != new0 and r0({person}, new0)")
        if flaw == "changes nothing":
            needs.append(f"r{n}({person}, new{n})")

    every_field = " and ".join(f"r{n}(p, _)" for n in fields)
    lines.append(f"condition complete: all p: Person | alive(p) implies {every_field}")
    rng.shuffle(parameters)
    body = [f"require {need}" for need in needs] + changes
    return "\n".join(lines + [f"operation o({', '.join(parameters)}) {{", *body, "}"])


# For each flaw, the exit code and how the output starts.
ANSWERS = {
    "none": (0, "CLEAN     o keeps all "),
    "keeps the old value": (1, "BROKEN    o breaks c0 in a world of 1 person"),
    "can't run": (3, "UNTESTED  o can't run "),
    "changes nothing": (3, "UNTESTED  o can run, but changes nothing "),
}


def drawn_forms_get_their_verdicts():
    for seed, flaw in enumerate(list(ANSWERS) * 8):
        rules = source(random.Random(seed), flaw)
        with drawn_from(seed, rules):
            result = run(rules, seconds=30)
            code, start = ANSWERS[flaw]
            assert result.returncode == code and result.stdout.startswith(start), result
            assert result.stdout.count("BROKEN") == (code == 1), result
            assert code != 1 or " 2 K0 records" in result.stdout.splitlines()[0], result


def correcting_14_fields_is_clean():
    """The old and the new values can coincide in 2^14 ways."""
    fields = range(1, 15)
    lines = []
    for n in fields:
        lines.append(f"kind K{n} relation r{n}(p: Person, x: K{n})")
        lines.append(f"condition c{n}: all p: Person | at most 1 x: K{n} | r{n}(p, x)")
    parameters = "".join(f", old{n}, new{n}: K{n}" for n in fields)
    lines.append(f"operation correct(p: Person{parameters}) {{")
    lines += [f"require r{n}(p, old{n})" for n in fields]
    lines += [f"remove r{n}(p, old{n}) add r{n}(p, new{n})" for n in fields]
    lines.append("}")

    size = "4 people" + "".join(f", 4 K{n} records" for n in fields[:-1]) + " and 4 K14 records"
    expect_clean("\n".join(lines), f"correct keeps all 14 conditions in every world of up to {size}")


def a_wedding_with_witnesses_is_clean():
    registry = (Path(__file__).parent / "../examples/registry.rules").read_text()
    wedding = """
        kind Surname
        relation surname(person: Person, name: Surname)
        condition one_surname: all p: Person | at most 1 n: Surname | surname(p, n)
        operation wed(a, b, witness1, witness2, official: Person,
            old_a, old_b, name: Surname, from_a, from_b, home: Address) {
          require a != b and adult(a) and adult(b) and not married(a, _) and not married(b, _)
          require not parent+(a, b) and not parent+(b, a) and not guardian(a, _) and not guardian(b, _)
          require alive(witness1) and alive(witness2) and alive(official)
          require surname(a, old_a) and surname(b, old_b) and resides(a, from_a) and resides(b, from_b)
          add married(a, b) add married(b, a)
          remove surname(a, old_a) remove surname(b, old_b) add surname(a, name) add surname(b, name)
          remove resides(a, from_a) remove resides(b, from_b) add resides(a, home) add resides(b, home)
        }
    """
    size = "10 people, 10 Address records and 10 Surname records"
    verdict = f"wed keeps all 12 conditions and the promise in every world of up to {size}"
    expect_clean(registry + wedding, verdict, "--operation=wed", "--people=10")


drawn_forms_get_their_verdicts()
correcting_14_fields_is_clean()
a_wedding_with_witnesses_is_clean()
