#!/usr/bin/env -S python3 -B
"""Plants a fault that needs four to six people, and expects the built program to find just that.

Random rules nearly always break in a world of three people or fewer, where few renamings are
skipped. Here the condition forbids one randomly drawn world, row for row. So at its size, only the
renamings of that world break the condition, and no smaller world does.
"""
import random
from itertools import combinations, permutations, product

from harness import drawn_from, printed_tables, run

P, A = "Person", "Address"
COLUMNS = {"alive": (P,), "knows": (P, P), "lives_at": (P, A)}


def possible_rows(individuals):
    return [
        (name, row)
        for name, kinds in COLUMNS.items()
        for row in product(*(individuals[kind] for kind in kinds))
    ]


def source(individuals, rows, relation):
    """Returns rules that forbid the world with just these rows, and can add any row to a relation."""
    variables = ", ".join(f"{name}: {kind}" for kind in individuals for name in individuals[kind])
    terms = [f"{a} != {b}" for names in individuals.values() for a, b in combinations(names, 2)]
    terms += [
        f"{'' if (name, row) in rows else 'not '}{name}({', '.join(row)})"
        for name, row in possible_rows(individuals)
    ]
    parameters = {f"x{at}": kind for at, kind in enumerate(COLUMNS[relation])}
    return f"""
        kind Address
        relation alive(who: Person)
        relation knows(who, whom: Person)
        relation lives_at(who: Person, home: Address)
        condition unlike: no {variables} | {" and ".join(terms)}
        operation record({", ".join(f"{name}: {kind}" for name, kind in parameters.items())}) {{
          add {relation}({", ".join(parameters)})
        }}
    """


def renamings(individuals, rows):
    for people, addresses in product(permutations(individuals[P]), permutations(individuals[A])):
        names = dict(zip(individuals[P] + individuals[A], people + addresses))
        yield {(name, tuple(names[cell] for cell in row)) for name, row in rows}


def search(rules, people, addresses):
    result = run(rules, f"--people={people}", f"--up-to=Address={addresses}")
    assert result.stderr == "", result.stderr
    return result.returncode, result.stdout


def check(seed, people, addresses):
    rng = random.Random(seed)
    sizes = {P: people, A: addresses}
    individuals = {kind: [f"{kind}{n + 1}" for n in range(size)] for kind, size in sizes.items()}
    rows = {row for row in possible_rows(individuals) if rng.random() < 0.4}
    relation, _ = rng.choice(sorted(rows))
    rules = source(individuals, rows, relation)

    with drawn_from(seed, rules):
        code, report = search(rules, people, addresses)
        headline = f"BROKEN    record breaks unlike in a world of {people} people and {addresses} Address"
        assert code == 1 and report.startswith(headline), report
        _, after = printed_tables(report)
        assert after in renamings(individuals, rows), report

        for fewer_people, fewer_addresses in (people - 1, addresses), (people, addresses - 1):
            code, report = search(rules, fewer_people, fewer_addresses)
            headline = "CLEAN     record keeps the condition in every world of up to "
            headline += f"{fewer_people} people and {fewer_addresses} Address"
            assert code == 0 and report.startswith(headline), report


for seed, (people, addresses) in enumerate([(4, 3)] * 30 + [(5, 2)] * 20 + [(6, 1)] * 4):
    check(seed, people, addresses)
