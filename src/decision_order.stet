// Chooses the variable to guess next: the open one that was most recently part of a conflict.

// A doubly linked list of the variables, from the oldest conflict to the newest.
pub type DecisionOrder {
  entries: List<Entry>,
  newest: Size?,
  cursor: Size?,  // No variable that's newer than this one is open.
}

data Entry { older: Size?, newer: Size?, rank: Int }

// At first, variables come in the order of their numbers.
pub fn DecisionOrder.new(count: Size) -> DecisionOrder {
  entries = List.filled_by(count, variable => Entry {
    older: if variable + 1 < count { variable + 1 } else { none },
    newer: if variable > 0 { variable - 1 } else { none },
    rank: -variable,
  })

  newest: Size? = if count > 0 { 0 } else { none }
  DecisionOrder { entries, newest, cursor: newest }
}

// Moves variables that have values to the front, and keeps their order among themselves.
pub fn DecisionOrder.promote(edit self, take variables: List<Size>) {
  variables.sort_by(variable => @entries[variable].rank)
  for variable in variables {
    Entry { older, newer, .. } = @entries[variable]
    next = newer else continue
    @entries[next].older = older
    if older is some(previous) { @entries[previous].newer = next }

    front = @newest else panic("the list holds this variable")
    @entries[variable] = Entry { older: front, newer: none, rank: @entries[front].rank + 1 }
    @entries[front].newer = variable
    @newest = variable
    if @cursor == variable { @cursor = next }
  }
}

// Notes that a variable has lost its value.
pub fn DecisionOrder.reopen(edit self, variable: Size) {
  if @cursor is some(cursor) and @entries[cursor].rank > @entries[variable].rank { return }
  @cursor = variable
}

pub fn DecisionOrder.first_open(edit self, is_open: fn(Size) -> Bool) -> Size? {
  while @cursor is some(variable) {
    if is_open(variable) { return variable }
    @cursor = @entries[variable].older
  }

  none
}

test "promoted variables come first once they're open again" {
  var order = DecisionOrder(4)
  expect order.first_open(_ => true) == 0
  expect order.first_open(_ => false) is none

  order.promote([3, 2])
  for variable in 0..4 { order.reopen(variable) }
  var open = Set<Size>.of([0, 1, 2, 3]), taken = List<Size>()
  while order.first_open(variable => open.has(variable)) is some(variable) {
    open.swap_remove(variable)
    taken.push(variable)
  }

  expect taken == [2, 3, 0, 1]
}
