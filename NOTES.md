# Notes

## Open questions about the spec
- Should an operation that no world allows count as clean? It breaks nothing, but nothing was tested
  either. It's reported as UNTESTED, with an exit code of its own.
- May an operation create or delete a person? Here it may not, since a world's individuals are
  fixed. A birth or a death is a change to a relation such as `alive`.
- What happens when one operation both removes and adds a row? Here the row stays, so that "remove
  every address, add the new one" works for someone who moves to where they already live.
- Should an operation be UNTESTED if it can run, but never changes a row, as when its `where` is
  mistyped and never holds? Here it's CLEAN.
- Should a long search give up? Here it runs until it's done, and shows no progress. Removing all of
  someone's descendants' rows, with `where parent+(p, a)`, takes about a minute at 12 people.

## Rules that must always hold
1. A counterexample starts in a state that meets every condition and the operation's prerequisites.
2. A counterexample ends in the state that the operation makes, and that state breaks the condition
   that's named.
3. Relations that an operation doesn't mention stay exactly as they were.
4. A clean result always says what population size it covers.
5. A clean result is true: pruning and skipping renamings never hide a counterexample of that size
   or a smaller one.
6. The tables that I read are the states that were checked.
7. A check exits with 0 only if every chosen operation is clean.

## Other rules that a user would notice
- "Up to" includes zero, for people and for every other kind.
- Among counterexamples with equally few people, the one shown has the fewest of the first declared
  kind, then of the second, and so on.
- A file with no condition or no operation is refused, since it would pass without testing anything.
- Conditions that contradict each other make every operation UNTESTED.
- Operations are reported in the file's order, each as soon as it's finished.
- If `--up-to` names a kind twice, the last one counts.
- Names may use any letters, such as õ and š, with digits and `_`. A letter is the same whether it's
  one character or has a combining accent. A variable can't reuse the name of one that's in scope.
- A line ends with LF, CR LF or CR. A comment with any other kind of line break, such as U+2028, is
  refused, since editors disagree on whether what follows is part of it.
- `a implies b implies c` groups to the right, and two `iff`s in a row need parentheses.
- A formula that's nested more than 500 deep is refused, so that it can't overflow the stack.
- Only the first mistake in a file is reported, with its line and column.
