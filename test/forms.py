#!/usr/bin/env -S python3 -B
"""Draws operations with dozens of parameters, and expects the right verdict within seconds.

Each corrects some people's fields, from an old value to a new one, before witnesses. Its arguments
can coincide in far too many ways to try in turn, whether it's clean, broken or untested.
"""
import random

from harness import drawn_from, run


def source(rng, flaw):
    """The flaw is in the first field, and its parameters can be anywhere in the list."""
    kinds = [f"K{n}" for n in range(rng.randint(1, 12))]
    people = [f"p{n}" for n in range(rng.randint(1, 8))]
    fields = range(rng.randint(12, 30))
    lines = [f"kind {kind}" for kind in kinds] + ["relation alive(p: Person)"]
    parameters = [f"{person}: Person" for person in people]
    needs, changes = [f"alive({person})" for person in people], []
    for n in fields:
        kind, person = rng.choice(kinds) if n else "K0", rng.choice(people)
        lines.append(f"relation r{n}(p: Person, x: {kind})")
        lines.append(f"condition c{n}: all p: Person | at most 1 x: {kind} | r{n}(p, x)")
        parameters.append(f"old{n}, new{n}: {kind}")
        needs.append(f"r{n}({person}, old{n})")
        changes.append(f"add r{n}({person}, new{n})")
        if n > 0 or flaw != "keeps the old value":
            changes.append(f"remove r{n}({person}, old{n})")
        if n == 0 and flaw == "can't run":
            needs.append(f"old0 != new0 and r0({person}, new0)")
        if flaw == "changes nothing":
            needs.append(f"r{n}({person}, new{n})")

    every_field = " and ".join(f"r{n}(p, _)" for n in fields)
    lines.append(f"condition complete: all p: Person | alive(p) implies {every_field}")
    rng.shuffle(parameters)
    body = [f"require {need}" for need in needs] + changes
    return "\n".join(lines + [f"operation o({', '.join(parameters)}) {{", *body, "}"])


# For each flaw, the exit code and how the output starts.
ANSWERS = {
    "none": (0, "CLEAN     o keeps all "),
    "keeps the old value": (1, "BROKEN    o breaks c0 in a world of 1 person"),
    "can't run": (3, "UNTESTED  o can't run "),
    "changes nothing": (3, "UNTESTED  o can run, but changes nothing "),
}

for seed, flaw in enumerate(list(ANSWERS) * 8):
    rules = source(random.Random(seed), flaw)
    with drawn_from(seed, rules):
        result = run(rules, seconds=30)
        code, start = ANSWERS[flaw]
        assert result.returncode == code and result.stdout.startswith(start), result
        assert result.stdout.count("BROKEN") == (code == 1), result
        assert code != 1 or " 2 K0 records" in result.stdout.splitlines()[0], result
