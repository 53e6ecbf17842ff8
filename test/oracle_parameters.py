#!/usr/bin/env python3
"""Makes the comparison in oracle.py for operations with four or five parameters.

The program leaves arguments after the third to its solver. Brute force tries them all, so the
worlds here are smaller.
"""
import sys
from collections import Counter

sys.dont_write_bytecode = True
from oracle import RandomRules, brute_force, compare

SETUPS = [(["alive"], 4, 0), (["alive", "knows"], 3, 0), (["alive", "lives_at"], 3, 3), (["moved"], 2, 2)]

verdicts = Counter()
for seed in range(300):
    rules = RandomRules(seed, seed % 4 >= 2, parameter_counts=(4, 5), setups=SETUPS)
    try:
        verdicts[compare(rules, brute_force(rules))] += 1
    except AssertionError:
        print(f"seed {seed}:\n{rules.source()}", file=sys.stderr)
        raise

print(dict(verdicts))
assert len(verdicts) == 4 and min(verdicts.values()) >= 10, "too few of some verdict"
