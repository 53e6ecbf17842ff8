"""What the Python scripts here share: running the built program, and reading what it prints."""
import os
import re
import subprocess
import sys
from contextlib import contextmanager

# A relation's name, the two lines of headings, and then its rows.
TABLE = re.compile(r"^  (\w+).*\n    BEFORE.*\n.*\n((?:    .*\n)+)", re.M)


def run(source, *options, seconds=None):
    """Checks these rules with the built program. It's an error if that takes longer than given."""
    with open("case.rules", "w") as file:
        file.write(source)
    command = [os.environ["PROGRAM"], "case.rules", *options]
    return subprocess.run(command, capture_output=True, text=True, timeout=seconds)


def expect_clean(source, line, *options):
    """Expects that one CLEAN line, within seconds."""
    result = run(source, *options, seconds=30)
    assert (result.returncode, result.stdout) == (0, f"CLEAN     {line}\n"), result


@contextmanager
def drawn_from(seed, source):
    """Prints the seed and the rules that were drawn from it, if the block fails."""
    try:
        yield
    except Exception:
        print(f"seed {seed}:\n{source}", file=sys.stderr)
        raise


def individuals(text):
    return tuple(re.findall(r"(?:Person|Address)\d+", text))


def printed_tables(counterexample):
    """Returns the rows before and after, each as a relation's name and its individuals' names."""
    before, after = set(), set()
    for relation, lines in TABLE.findall(counterexample):
        for line in lines.splitlines():
            for rows, side in zip((before, after), line.split("|")):
                if individuals(side):
                    rows.add((relation, individuals(side)))
    return before, after
