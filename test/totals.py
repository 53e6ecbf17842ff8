#!/usr/bin/env -S python3 -B
"""Draws large limits on a relation's total, and operations that plainly keep them.

Each has to be CLEAN within seconds, wherever the changed rows are in the relation, and however many
there are. The counts in test/oracle.py are too small to show how long that takes.
"""
import random

from harness import drawn_from, run

# The kinds of the columns, and the limit for every kind.
SHAPES = [
    (["Person", "Person"], 10),
    (["Person", "Right"], 12),
    (["Person", "Person", "Right"], 6),
    (["Person", "Person", "Right", "Purpose"], 4),
]


def declare(names, kinds):
    return ", ".join(f"{name}: {kind}" for name, kind in zip(names, kinds))


def source(rng, kinds, size):
    names = [f"a{at}" for at in range(len(kinds))]
    counted = [f"x{at}" for at in range(len(kinds))]
    column = rng.randrange(len(kinds))
    limit = rng.choice([1, 2, 10, rng.randint(1, size ** len(kinds) // 2)])

    def row(value=names[column]):
        return f"r({', '.join(names[:column] + [value] + names[column + 1:])})"

    def total(word, count):
        return f"{word} {count} {declare(counted, kinds)} | r({', '.join(counted)})"

    move = f"remove {row()} add {row('other')}"
    word, body = rng.choice([
        ("at most", f"remove {row()}"),
        ("at most", f"remove {row('_')}"),
        ("at most", f"require {row()} {move}"),
        ("at most", f"require {row('_')} remove {row('_')} add {row()}"),
        ("at most", f"require {total('at most', limit - 1)} add {row()}"),
        ("at least", f"add {row()}"),
        ("at least", f"require {total('at least', limit + 1)} remove {row()}"),
        ("exactly", f"require {row()} and not {row('other')} {move}"),
    ])
    formula = total(word, limit)
    rule = f"condition total: {formula}"
    if rng.random() < 0.25:
        rule = f"promise total: ({formula.replace('| r', '| before r')}) implies {formula}"

    parameters = list(zip(names + ["other"], kinds + [kinds[column]]))
    rng.shuffle(parameters)
    return f"""
        kind Right kind Purpose
        relation r({declare(names, kinds)})
        {rule}
        operation o({declare(*zip(*parameters))}) {{ {body} }}
    """


for seed in range(200):
    rng = random.Random(seed)
    kinds, size = rng.choice(SHAPES)
    rules = source(rng, kinds, size)
    with drawn_from(seed, rules):
        result = run(rules, f"--people={size}", seconds=30)
        assert result.returncode == 0 and result.stdout.startswith("CLEAN     o keeps the "), result
