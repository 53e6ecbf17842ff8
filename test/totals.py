#!/usr/bin/env -S python3 -B
"""Checks large limits on a relation's total, against operations that plainly keep them.

Each has to be CLEAN within seconds, wherever the changed rows are in the relation, and however many
there are. The counts in test/oracle.py are too small to show how long that takes.
"""
import random

from harness import drawn_from, expect_clean, run

# The kinds of the columns, and the limit for every kind.
SHAPES = [
    (["Person", "Person"], 10),
    (["Person", "Right"], 12),
    (["Person", "Person", "Right"], 6),
    (["Person", "Person", "Right", "Purpose"], 4),
]


def declare(names, kinds):
    return ", ".join(f"{name}: {kind}" for name, kind in zip(names, kinds))


def source(rng, kinds, size):
    names = [f"a{at}" for at in range(len(kinds))]
    counted = [f"x{at}" for at in range(len(kinds))]
    column = rng.randrange(len(kinds))
    limit = rng.choice([1, 2, 10, rng.randint(1, size ** len(kinds) // 2)])

    def row(value=names[column]):
        return f"r({', '.join(names[:column] + [value] + names[column + 1:])})"

    def total(word, count):
        return f"{word} {count} {declare(counted, kinds)} | r({', '.join(counted)})"

    move = f"remove {row()} add {row('other')}"
    word, body = rng.choice([
        ("at most", f"remove {row()}"),
        ("at most", f"remove {row('_')}"),
        ("at most", f"require {row()} {move}"),
        ("at most", f"require {row('_')} remove {row('_')} add {row()}"),
        ("at most", f"require {total('at most', limit - 1)} add {row()}"),
        ("at least", f"add {row()}"),
        ("at least", f"require {total('at least', limit + 1)} remove {row()}"),
        ("exactly", f"require {row()} and not {row('other')} {move}"),
    ])
    formula = total(word, limit)
    rule = f"condition total: {formula}"
    if rng.random() < 0.25:
        rule = f"promise total: ({formula.replace('| r', '| before r')}) implies {formula}"

    parameters = list(zip(names + ["other"], kinds + [kinds[column]]))
    rng.shuffle(parameters)
    return f"""
        kind Right kind Purpose
        relation r({declare(names, kinds)})
        {rule}
        operation o({declare(*zip(*parameters))}) {{ {body} }}
    """


def removing_a_right_keeps_a_cap():
    rules = """
        kind Right kind Purpose
        relation may(holder, subject: Person, right: Right, why: Purpose)
        condition cap: at most 10 h, s: Person, r: Right, w: Purpose | may(h, s, r, w)
        operation revoke(h, s: Person, r: Right, w: Purpose) { remove may(h, s, r, w) }
    """
    size = "4 people, 4 Right records and 4 Purpose records"
    expect_clean(rules, f"revoke keeps the condition in every world of up to {size}")


def releasing_a_ward_keeps_a_cap():
    rules = """
        relation guardian(g, w: Person)
        condition cap: at most 50 g, w: Person | guardian(g, w)
        operation release(g, w: Person) { remove guardian(g, w) }
    """
    expect_clean(rules, "release keeps the condition in every world of up to 10 people", "--people=10")


def drawn_operations_keep_their_totals():
    for seed in range(200):
        rng = random.Random(seed)
        kinds, size = rng.choice(SHAPES)
        rules = source(rng, kinds, size)
        with drawn_from(seed, rules):
            result = run(rules, f"--people={size}", seconds=30)
            assert result.returncode == 0 and result.stdout.startswith("CLEAN     o keeps the "), result


removing_a_right_keeps_a_cap()
releasing_a_ward_keeps_a_cap()
drawn_operations_keep_their_totals()
