# Notes

## Open questions about the spec
- Should an operation that no world allows count as clean? It breaks nothing, but nothing was tested
  either. It's reported as UNTESTED, with an exit code of its own.
- May an operation create or delete a person? Here it may not, since a world's individuals are
  fixed. A birth or a death is a change to a relation such as `alive`.
- What happens when one operation both removes and adds a row? Here the row stays, so that "remove
  every address, add the new one" works for someone who moves to where they already live.

## Rules that must always hold
1. A counterexample starts in a state that meets every condition and the operation's prerequisites.
2. A counterexample ends in the state that the operation makes, and that state breaks the condition
   that's named.
3. Relations that an operation doesn't mention stay exactly as they were.
4. A clean result always says what population size it covers.
5. A clean result is true: pruning and skipping renamings never hide a counterexample of that size
   or a smaller one.
6. The tables that I read are the states that were checked.
