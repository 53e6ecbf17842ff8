#!/usr/bin/env -S python3 -B
"""Compares the built program with a brute-force checker, on random rules.

This shares nothing with the program. It makes each formula's text and meaning together, tries every
world and every argument with no pruning, and replays each counterexample from its printed tables.
Half of the files have only the parentheses that they need, which tests how the operators group.
Each file with promises is checked a second time, with some of its conditions and promises skipped.

A set of worlds is an integer with one bit for each world, so one `&` handles all of them at once.
A meaning is a function from a State and the variables' values to such a set.
"""
import random
import re
import sys
from collections import Counter, namedtuple
from functools import lru_cache, reduce
from itertools import product
from operator import and_, or_

from harness import drawn_from, individuals, printed_tables, run

P, A = "Person", "Address"
COLUMNS = {"alive": (P,), "knows": (P, P), "lives_at": (P, A), "moved": (A, P, A)}

# The relations to use, and the most people and addresses. Each has up to 2^20 worlds.
SETUPS = [
    (["knows"], 4, 0),
    (["alive", "knows"], 4, 0),
    (["alive", "lives_at"], 4, 3),
    (["alive", "knows", "lives_at"], 3, 2),
    (["alive", "moved"], 3, 2),
]

# What the program and brute force agree on: the verdict, or for UNTESTED its reason, and the number
# of people in the note, if there is one.
Outcome = namedtuple("Outcome", "verdict noted_people")


class State:
    def __init__(self, sizes, facts, everything, before=None):
        self.sizes, self.facts, self.everything = sizes, facts, everything
        self.before = before  # The state that an operation made this one from.
        self.known_chains = None

    def opposite(self, worlds):
        return self.everything ^ worlds

    def choices(self, variables):
        for values in product(*(range(self.sizes[kind]) for kind in variables.values())):
            yield dict(zip(variables, values))

    def chains(self):
        if self.known_chains is None:
            people = range(self.sizes[P])
            found = {pair: 0 for pair in product(people, people)}
            for _ in people:
                found = {
                    (a, b): reduce(
                        or_,
                        (found[a, m] & self.facts["knows", (m, b)] for m in people),
                        self.facts["knows", (a, b)],
                    )
                    for a, b in found
                }
            self.known_chains = found
        return self.known_chains


def possible_rows(relations, sizes):
    return [
        (name, row)
        for name in relations
        for row in product(*(range(sizes[kind]) for kind in COLUMNS[name]))
    ]


@lru_cache(maxsize=None)
def every_world(relations, people, addresses):
    sizes, facts, count = {P: people, A: addresses}, {}, 1
    for fact in possible_rows(relations, sizes):
        facts = {known: worlds | worlds << count for known, worlds in facts.items()}
        facts[fact] = ((1 << count) - 1) << count
        count *= 2
    return State(sizes, facts, (1 << count) - 1)


def matches(arguments, values, row):
    return all(name == "_" or values[name] == cell for name, cell in zip(arguments, row))


# From loosest to tightest.
LEVELS = {"iff": 0, "implies": 1, "or": 2, "and": 3, "not": 4}


class Phrase(str):
    """A formula's text, with its loosest operator. If it's open, it ends in a quantifier's formula."""

    def __new__(cls, text, level, is_open):
        phrase = super().__new__(cls, text)
        phrase.level, phrase.is_open = level, is_open
        return phrase


class RandomRules:
    def __init__(self, seed, has_promises, parameter_counts=(0, 3), setups=SETUPS):
        self.rng = rng = random.Random(seed)
        self.is_terse = seed % 2 == 1  # Whether to leave out the parentheses that aren't needed.
        relations, self.people, self.addresses = rng.choice(setups)
        self.relations = tuple(relations)
        self.mixes_states = False  # Whether an atom may have `before`.
        self.conditions = [self.quantified({}, 3) for _ in range(rng.randint(0 if has_promises else 1, 3))]
        self.parameters = self.variables({}, rng.randint(*parameter_counts))
        self.prerequisites = [self.formula(self.parameters, 1) for _ in range(rng.randint(0, 2))]
        self.changes = [self.change() for _ in range(rng.randint(1, 3))]
        self.shared, self.own = [], []
        for _ in range(rng.randint(1, 3) if has_promises else 0):
            if rng.random() < 0.5:
                self.shared.append(self.promise(lambda: self.quantified({}, 3)))
            else:
                self.own.append(self.promise(lambda: self.formula(self.parameters, 2)))

    def promise(self, draw):
        """Few operations keep a random formula, so half say that one stays true if it was."""
        self.mixes_states = self.rng.random() < 0.5
        text, meaning = draw()
        if self.mixes_states:
            return text, meaning
        earlier = re.sub(r"\w+\+?\(", r"before \g<0>", text)
        return f"({earlier}) implies ({text})", lambda s, e: s.opposite(meaning(s.before, e)) | meaning(s, e)

    def obligations(self, values):
        """Yields each one's name, its meaning and the values that it sees, in the report's order."""
        for letter, group, seen in ("c", self.conditions, {}), ("s", self.shared, {}), ("o", self.own, values):
            for n, (_, meaning) in enumerate(group):
                yield f"{letter}{n}", meaning, seen

    def names(self):
        return [name for name, _, _ in self.obligations({})]

    def variables(self, scope, count):
        kinds = [P, P, A] if self.addresses else [P]
        return {f"v{len(scope) + n}": self.rng.choice(kinds) for n in range(count)}

    def row(self, scope):
        name = self.rng.choice(self.relations)
        return name, [
            self.rng.choice([v for v in scope if scope[v] == kind] * 4 + ["_"])
            for kind in COLUMNS[name]
        ]

    def atom(self, scope):
        text, meaning = self.plain_atom(scope)
        if not self.mixes_states or "=" in text or self.rng.random() < 0.5:
            return text, meaning
        return f"before {text}", lambda s, e: meaning(s.before, e)

    def plain_atom(self, scope):
        people = [v for v in scope if scope[v] == P]
        if people and self.rng.random() < 0.3:
            a, b = self.rng.choice(people), self.rng.choice(people)
            if "knows" in self.relations and self.rng.random() < 0.6:
                return f"knows+({a}, {b})", lambda s, e: s.chains()[e[a], e[b]]
            if self.rng.random() < 0.5:
                return f"{a} = {b}", lambda s, e: s.everything if e[a] == e[b] else 0
            return f"{a} != {b}", lambda s, e: 0 if e[a] == e[b] else s.everything

        name, arguments = self.row(scope)
        return f"{name}({', '.join(arguments)})", lambda s, e: reduce(
            or_, (w for (n, row), w in s.facts.items() if n == name and matches(arguments, e, row)), 0
        )

    def operand(self, text, level, is_last):
        """Puts parentheses around a formula, if its place needs them."""
        if isinstance(text, Phrase):
            if self.is_terse and text.level >= level and (is_last or not text.is_open):
                return text
            text = f"({text})"
        return Phrase(text, LEVELS["not"], False)

    def negated(self, text):
        inner = self.operand(text, LEVELS["not"], True)
        return Phrase(f"not {inner}", LEVELS["not"], inner.is_open)

    def joined(self, left, word, right):
        level = LEVELS[word]
        left = self.operand(left, level + (word in ("iff", "implies")), False)
        right = self.operand(right, level + (word == "iff"), True)
        return Phrase(f"{left} {word} {right}", level, right.is_open)

    def formula(self, scope, depth):
        draw = self.rng.random()
        if depth == 0 or draw < 0.25:
            return self.atom(scope)
        if draw < 0.45 and len(scope) < 4:
            return self.quantified(scope, depth)

        left_text, left = self.formula(scope, depth - 1)
        if draw < 0.55:
            return self.negated(left_text), lambda s, e: s.opposite(left(s, e))

        right_text, right = self.formula(scope, depth - 1)
        word, meaning = self.rng.choice([
            ("and", lambda s, e: left(s, e) & right(s, e)),
            ("or", lambda s, e: left(s, e) | right(s, e)),
            ("implies", lambda s, e: s.opposite(left(s, e)) | right(s, e)),
            ("iff", lambda s, e: s.opposite(left(s, e) ^ right(s, e))),
        ])
        return self.joined(left_text, word, right_text), meaning

    def quantified(self, scope, depth):
        variables = self.variables(scope, self.rng.randint(1, 2))
        text, body = self.formula({**scope, **variables}, depth - 1)
        n = self.rng.randint(0, 3)
        word, accepts = self.rng.choice([
            ("all", lambda count, total: count == total),
            ("all", lambda count, total: count == total),
            ("no", lambda count, total: count == 0),
            ("some", lambda count, total: count > 0),
            (f"at most {n}", lambda count, total: count <= n),
            (f"at most {n}", lambda count, total: count <= n),
            (f"at least {n}", lambda count, total: count >= n),
            (f"exactly {n}", lambda count, total: count == n),
        ])

        def meaning(state, values):
            by_count = [state.everything]
            for choice in state.choices(variables):
                true = body(state, {**values, **choice})
                false = state.opposite(true)
                by_count = [a & false | b & true for a, b in zip(by_count + [0], [0] + by_count)]
            total = len(by_count) - 1
            return reduce(or_, (w for count, w in enumerate(by_count) if accepts(count, total)), 0)

        return Phrase(f"{word} {declare(variables)} | {text}", LEVELS["not"], True), meaning

    def change(self):
        variables = self.variables(self.parameters, self.rng.choice([0, 0, 1]))
        scope = {**self.parameters, **variables}
        name, arguments = self.row(scope)
        effect = "remove" if "_" in arguments or self.rng.random() < 0.3 else "add"
        text, where = f"{effect} {name}({', '.join(arguments)})", lambda s, e: s.everything
        if variables:
            text += f" for {declare(variables)}"
        if self.rng.random() < 0.4:
            where_text, where = self.formula(scope, 1)
            text += f" where {where_text}"
        return text, effect, name, arguments, variables, where

    def source(self):
        lines = ["kind Address"]
        for name in self.relations:
            columns = {f"c{n}": kind for n, kind in enumerate(COLUMNS[name])}
            lines.append(f"relation {name}({declare(columns)})")
        lines += [f"condition c{n}: {text}" for n, (text, _) in enumerate(self.conditions)]
        lines.append(f"operation o({declare(self.parameters)}) {{")
        lines += [f"  require {text}" for text, _ in self.prerequisites]
        lines += [f"  {change[0]}" for change in self.changes]
        lines += [f"  promise o{n}: {text}" for n, (text, _) in enumerate(self.own)]
        lines.append("}")
        lines += [f"promise s{n}: {text}" for n, (text, _) in enumerate(self.shared)]
        return "\n".join(lines) + "\n"

    def valid(self, state):
        return reduce(and_, (meaning(state, {}) for _, meaning in self.conditions), state.everything)

    def permitted(self, state, values):
        return reduce(and_, (m(state, values) for _, m in self.prerequisites), state.everything)

    def updated(self, state, values):
        touched = {"add": Counter(), "remove": Counter()}
        for _, effect, name, arguments, variables, where in self.changes:
            for choice in state.choices(variables):
                scope = {**values, **choice}
                applies = where(state, scope)
                for fact in state.facts:
                    if fact[0] == name and matches(arguments, scope, fact[1]):
                        touched[effect][fact] |= applies
        facts = {
            fact: worlds & state.opposite(touched["remove"][fact]) | touched["add"][fact]
            for fact, worlds in state.facts.items()
        }
        return State(state.sizes, facts, state.everything, state)


def declare(variables):
    return ", ".join(f"{name}: {kind}" for name, kind in variables.items())


def brute_force(rules):
    """Returns whether the operation can ever run, whether it ever changes a row, and the first
    sizes that break each condition and promise."""
    can_run, can_change, broken = False, False, {}
    for sizes in product(range(rules.people + 1), range(rules.addresses + 1)):
        before = every_world(rules.relations, *sizes)
        valid = rules.valid(before)
        for values in before.choices(rules.parameters):
            start = valid and valid & rules.permitted(before, values)
            if not start:
                continue
            can_run, after = True, rules.updated(before, values)
            if any(start & (worlds ^ after.facts[fact]) for fact, worlds in before.facts.items()):
                can_change = True
            for name, meaning, seen in rules.obligations(values):
                if name not in broken and start & after.opposite(meaning(after, seen)):
                    broken[name] = sizes
    return can_run, can_change, broken


def most_people(rules):
    """Returns the most people in any valid world, or None if there's no such world."""
    every_size = product(range(rules.people + 1), range(rules.addresses + 1))
    return max(
        (sizes[0] for sizes in every_size if rules.valid(every_world(rules.relations, *sizes))),
        default=None,
    )


def numbers(names):
    return tuple(int(name.removeprefix(P).removeprefix(A)) - 1 for name in names)


def replay(rules, block):
    """Checks one printed counterexample, and returns the name of what it breaks, and its sizes."""
    header = re.match(r"o breaks (\w+) in a world of (\d) \w+ and (\d) Address", block)
    broken, people, addresses = header[1], int(header[2]), int(header[3])
    sizes = {P: people, A: addresses}
    before = dict.fromkeys(possible_rows(rules.relations, sizes), 0)
    after = dict(before)
    for facts, rows in zip((before, after), printed_tables(block)):
        for name, row in rows:
            assert (name, numbers(row)) in facts, "a row is outside the world"
            facts[name, numbers(row)] = 1

    values = dict(zip(rules.parameters, numbers(individuals(re.search(r"Operation .*", block)[0]))))
    state = State(sizes, before, 1)
    assert rules.valid(state) and rules.permitted(state, values), "it starts from a forbidden state"
    assert rules.updated(state, values).facts == after, "AFTER isn't what the operation makes"
    [(meaning, seen)] = [(m, seen) for name, m, seen in rules.obligations(values) if name == broken]
    assert not meaning(State(sizes, after, 1, state), seen), f"{broken} holds"
    assert ("\n  Condition  " if broken[0] == "c" else "\n  Promise    ") in block
    return broken, (people, addresses)


def kept_words(noun, names, left_out):
    kept = sum(name not in left_out for name in names)
    if kept < len(names):
        return {0: "", 1: f"the other {noun}"}.get(kept, f"the other {kept} {noun}s")
    return {0: "", 1: f"the {noun}", 2: f"both {noun}s"}.get(kept, f"all {kept} {noun}s")


def split_note(rules, report):
    """Checks that the report ends with a note just if it needs one. Returns the rest of the report,
    and the note's number of people or None."""
    most, noted_people = most_people(rules), None
    if " world of up to " in report and most is not None and most < rules.people:
        noun = "person" if most == 1 else "people"
        note = f"NOTE      no valid world within these limits has more than {most} {noun}\n"
        assert report.endswith(note), f"expected {note} after {report}"
        report, noted_people = report.removesuffix(note), most
    assert "NOTE" not in report, report
    return report, noted_people


def compare(rules, truth, skips=()):
    """Checks the program's whole answer against brute force, and returns the Outcome."""
    options = [f"--people={rules.people}", f"--up-to=Address={rules.addresses}"]
    result = run(rules.source(), *options, *(f"--skip={name}" for name in skips))
    names = rules.names()
    if set(skips) == set(names):
        assert (result.returncode, result.stdout) == (2, "") and "`o`" in result.stderr, result
        return Outcome("refused", None)

    heading = "".join(f"SKIPPED   {name}\n" for name in dict.fromkeys(skips))
    assert result.stdout.startswith(heading), result
    report, noted_people = split_note(rules, result.stdout[len(heading):])
    can_run, can_change, faults = truth
    broken = {name: sizes for name, sizes in faults.items() if name not in skips}
    verdict, code = ("BROKEN", 1) if broken else ("CLEAN", 0) if can_change else ("UNTESTED", 3)
    assert (result.returncode, result.stderr) == (code, ""), f"expected {verdict}, but got {result}"
    assert report.startswith(verdict), report
    shown = [replay(rules, block) for block in report.split("BROKEN    ")[1:]]
    assert shown == [(name, broken[name]) for name in names if name in broken]
    size = f"up to {rules.people} people and {rules.addresses} Address records\n"
    if verdict == "UNTESTED":
        reason = "can run, but changes nothing" if can_run else "can't run"
        assert report == f"UNTESTED  o {reason} in any valid world of {size}", report
        return Outcome(reason, noted_people)

    split, left_out = len(rules.conditions), {*broken, *skips}
    kept = [kept_words("condition", names[:split], left_out), kept_words("promise", names[split:], left_out)]
    line = f" o keeps {' and '.join(filter(None, kept))} in every world of {size}"
    assert report.endswith(line) if any(kept) else " keeps " not in report, report
    return Outcome(verdict, noted_people)


def compare_many(count, draw, tries_skips=False):
    """Compares the rules that are drawn from each seed. Returns the outcomes with nothing skipped,
    and those with random skips."""
    plain, with_skips = [], []
    for seed in range(count):
        rules = draw(seed)
        with drawn_from(seed, rules.source()):
            truth = brute_force(rules)
            plain.append(compare(rules, truth))
            if tries_skips:
                skips = rules.rng.choices(rules.names(), k=rules.rng.randint(1, len(rules.names())))
                with_skips.append(compare(rules, truth, skips))
    return plain, with_skips


def expect_variety(outcomes, verdict_count, fewest):
    """Checks that the draws came to that many different verdicts, and to each often enough."""
    verdicts = Counter(outcome.verdict for outcome in outcomes)
    print(dict(verdicts))
    assert len(verdicts) == verdict_count and min(verdicts.values()) >= fewest, "too few of some verdict"


def main(count):
    without_promises, _ = compare_many(count, lambda seed: RandomRules(seed, has_promises=False))
    with_promises, with_skips = compare_many(
        count, lambda seed: RandomRules(seed, has_promises=True), tries_skips=True
    )
    expect_variety(without_promises, verdict_count=4, fewest=20)
    expect_variety(with_promises, verdict_count=4, fewest=20)
    expect_variety(with_skips, verdict_count=5, fewest=20)

    notes = Counter(outcome.noted_people for outcome in without_promises + with_promises + with_skips)
    print("notes:", dict(notes))
    assert all(notes[people] >= 3 for people in range(4)), "too few notes of some number"


if __name__ == "__main__":
    main(int(sys.argv[1]) if len(sys.argv) > 1 else 400)
