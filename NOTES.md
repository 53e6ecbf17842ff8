# Notes

## Rules that must always hold
1. A counterexample starts in a state that meets the operation's prerequisites and every condition,
   even a skipped one. It ends in the state that the operation makes, which breaks the condition or
   the promise that's named. The tables that I read are those two states.
2. Relations that an operation doesn't mention stay exactly as they were.
3. A clean result always says what size it covers. The size that any report states is the size that
   was searched, for every kind.
4. A condition or a promise is only reported as kept if no permitted run from a valid world within
   the limits breaks it. That includes runs that change nothing, or that break something else.
   Pruning and skipping renamings never hide a counterexample of that size or a smaller one.
5. An operation is only clean if it really changes a row in some valid world within the limits, and
   it's only said to change nothing if there's no such world.
6. A check exits with 0 only if every chosen operation is clean.
7. A promise is checked, never assumed. Adding one, or skipping a condition or a promise, doesn't
   change which of the others break, or at what size.
8. A check that skips a condition or a promise always says so, and never reports it as broken or
   counts it as kept.
9. A check never states its limits without telling me if its valid worlds all have fewer people, and
   the number that it gives is exact. If no world is valid, it says so by `UNTESTED`, with no note.

## Other rules that a user would notice
- "Up to" includes zero, for people and for every other kind.
- `--up-to` sets its kind's limit exactly, wherever it comes among the options. If it names a kind
  twice, the last one counts. Only that one has to be within 10,000, unless another is too large even
  to read.
- A file with no operation is refused, since it would pass without testing anything. So is one with
  an operation that no condition or promise binds, even if `--operation` leaves that one out.
- Conditions that contradict each other make every operation UNTESTED, even if they're skipped.
- Adding a row that's there, removing one that isn't, and removing and adding back the same row all
  count as changing nothing. One changed row in one world is enough to count as a change, even if no
  condition or promise mentions its relation.
- With `--skip`, another rule's counterexample may be a different one of the same size.
- If `--skip` gives an unknown name, and also leaves an operation with nothing to keep, the unknown
  name is the mistake that's reported.
- A search runs until it's done, however long that takes, and shows no progress.
- A file with several mistakes gets one reported, with its line and column. It needn't be the earliest.
- If a promise's name clashes with a condition's or another promise's, the mistake is reported at
  whichever is lower in the file. A promise may share its name with a kind, relation or operation.
- Names may use any letters, such as õ and š, with digits and `_`. A letter may have any combining
  marks, and is the same whether or not they're separate characters. A mark that isn't on a letter is
  refused. A variable can't reuse the name of one that's in scope.
- `before` only means the earlier state if a name follows it. So `before(a, b)` is a row of a
  relation called `before`, and `before not …` and `before a = b` are mistakes.
- `a implies b implies c` groups to the right, and two `iff`s in a row need parentheses.
- A formula that's nested more than 500 deep is refused, so that it can't overflow the stack.
- A line ends with LF, CR LF or CR. A comment with any other kind of line break, such as U+2028, is
  refused, since editors disagree on whether what follows is part of it.
