# Notes

## Open questions about the spec
None.

## Rules that must always hold
1. A counterexample starts in a state that meets every condition and the operation's prerequisites.
   That includes a condition that's skipped.
2. A counterexample ends in the state that the operation makes, and that state breaks the condition
   or the promise that's named.
3. Relations that an operation doesn't mention stay exactly as they were.
4. A clean result always says what population size it covers.
5. A clean result is true: pruning and skipping renamings never hide a counterexample of that size
   or a smaller one.
6. The tables that I read are the states that were checked.
7. A check exits with 0 only if every chosen operation is clean.
8. An operation is only clean if it really changes a row in some valid world within the limits, and
   it's only said to change nothing if there's no such world.
9. The size that a report states is the size that was searched, for every kind.
10. A promise is only reported as kept if no permitted run from a valid world within the limits
    breaks it. That includes runs that change nothing, or that break something else.
11. A promise is checked, never assumed: adding one doesn't change which conditions or other
    promises break, or at what size.
12. A skipped condition or promise is never reported as broken, nor counted as kept.
13. A check that skips something always says so.
14. Skipping one condition or promise doesn't change which others break, or at what size.
15. A check never states its limits without telling me if its valid worlds all have fewer people, and
    the number that it gives is exact. If no world is valid, it says so by `UNTESTED`, with no note.

## Other rules that a user would notice
- "Up to" includes zero, for people and for every other kind.
- Among counterexamples with equally few people, the one shown has the fewest of the first declared
  kind, then of the second, and so on.
- A file with no operation is refused, since it would pass without testing anything. So is one with
  an operation that no condition or promise binds, even if `--operation` leaves that one out.
- If a promise's name clashes with a condition's or another promise's, the mistake is reported at
  whichever is lower in the file. A promise may share its name with a kind, relation or operation.
- `before` only means the earlier state if a name follows it. So `before(a, b)` is a row of a
  relation called `before`, and `before not …` and `before a = b` are mistakes.
- Conditions that contradict each other make every operation UNTESTED, even if they're skipped.
- An operation that can run, but never changes a row, is UNTESTED, unless it breaks a promise that
  isn't skipped. Adding a row that's there, removing one that isn't, and removing and adding back
  the same row change nothing. One changed row in one world is enough, even if no condition or
  promise mentions its relation.
- If `--skip` gives an unknown name, and also leaves an operation with nothing to keep, the unknown
  name is the mistake that's reported.
- With `--skip`, another rule's counterexample may be a different one of the same size.
- A search runs until it's done, however long that takes, and shows no progress.
- Operations are reported in the file's order, each as soon as it's finished.
- A kind that no `--up-to` names has the same limit as people, or 3 if that's more. `--up-to` sets
  its kind's limit exactly, wherever it comes among the options. If it names a kind twice, the last
  one counts. Only that one has to be within 10,000, unless another is too large even to read.
- Names may use any letters, such as õ and š, with digits and `_`. A letter may have any combining
  marks, and is the same whether or not they're separate characters. A mark that isn't on a letter is
  refused. A variable can't reuse the name of one that's in scope.
- A line ends with LF, CR LF or CR. A comment with any other kind of line break, such as U+2028, is
  refused, since editors disagree on whether what follows is part of it.
- `a implies b implies c` groups to the right, and two `iff`s in a row need parentheses.
- A formula that's nested more than 500 deep is refused, so that it can't overflow the stack.
- A file with several mistakes gets one reported, with its line and column. It needn't be the earliest.
