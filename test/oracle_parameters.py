#!/usr/bin/env -S python3 -B
"""Makes the comparison in oracle.py for operations with four or five parameters.

The program leaves arguments after the third to its solver. Brute force tries them all, so the
worlds here are smaller.
"""
from oracle import RandomRules, compare_many, expect_variety

SETUPS = [(["alive"], 4, 0), (["alive", "knows"], 3, 0), (["alive", "lives_at"], 3, 3), (["moved"], 2, 2)]


def draw(seed):
    return RandomRules(seed, has_promises=seed % 4 >= 2, parameter_counts=(4, 5), setups=SETUPS)


outcomes, _ = compare_many(300, draw)
expect_variety(outcomes, verdict_count=4, fewest=10)
