// Searches partial assignments by conflict-driven clause learning. At each dead end it learns a
// clause, which prunes every other partial assignment that would fail for the same reason.
// Nothing here is trusted: ./solver checks each step.
import ./clauses { Clause, Literal, is_positive, opposite, positive, variable_of }
import ./decision_order { DecisionOrder }

// The given clauses are numbered first, and then the learned ones as they come.
pub type ClauseId = Size

pub type Step =
  | satisfied(values: List<Bool>)
  | learned(Clause, reasons: List<ClauseId>)  // An empty clause means that there's no solution.
  | forgot(List<ClauseId>)                    // These won't be given as reasons again.

const first_capacity = 2000
const capacity_growth = 150  // With ever more room, the search has to end.

// `glue` is how many levels a learned clause spanned. Those with the least are the most useful.
data Lesson { clause: ClauseId, glue: Size }

type Truth = open | yes | no

// How a variable got its value. A guess has no reason, and level 0 depends on no guess.
data Origin { level: Size = 0, position: Size = 0, reason: ClauseId? = none }

// While `blocker` is true the clause holds, so it needn't be read.
data Watch { clause: ClauseId, blocker: Literal }

pub type Learner {
  clauses: List<Clause> = [],  // The first two literals of each are watched.
  watches: List<List<Watch>>,  // By literal: the clauses to visit when it becomes false.
  truth: List<Truth>,          // By literal.
  origins: List<Origin>,       // By variable.
  last_values: List<Bool>,     // By variable. A guess repeats the last value.
  is_marked: List<Bool>,       // By variable. All false between steps.
  order: DecisionOrder,
  trail: List<Literal> = [],       // The true literals, in the order that they were set.
  level_starts: List<Size> = [],   // Where each guess is in the trail.
  propagated: Size = 0,            // How much of the trail has had its consequences drawn.
  contradicted: ClauseId? = none,  // A given clause that was false as soon as it was added.
  lessons: List<Lesson> = [],      // The learned clauses that may be forgotten.
  capacity: Int = first_capacity,  // How many of those to keep.
}

pub fn Learner.new(variable_count: Size, given: [Clause]) -> Learner {
  var learner = Learner {
    watches: List.filled(2 * variable_count, List<Watch>()),
    truth: List.filled(2 * variable_count, Truth.open),
    origins: List.filled(variable_count, Origin {}),
    last_values: List.filled(variable_count, false),
    is_marked: List.filled(variable_count, false),
    order: DecisionOrder(variable_count),
  }

  for clause in given {
    var literals = clause.sorted()
    literals.dedup()
    id = learner.store(literals)
    match literals {
      [] => learner.contradicted = id
      [only] => match learner.truth[only] {
        :open => learner.assign(only, id)
        :no => learner.contradicted = id
        :yes => {}
      }
      else => {}
    }
  }

  learner
}

pub fn Learner.next_step(edit self) -> Step {
  if @contradicted is some(conflict) { return @learn_from(conflict) }
  if @lessons.size > @capacity { return :forgot(@restart()) }

  loop {
    if @propagate() is some(conflict) { return @learn_from(conflict) }

    variable = @order.first_open(candidate => @truth[positive(candidate)] == :open)
      else return :satisfied(List.filled_by(@origins.size, at => @truth[positive(at)] == :yes))
    @level_starts.push(@trail.size)
    literal = positive(variable)
    @assign(if @last_values[variable] { literal } else { opposite(literal) }, none)
  }
}

fn Learner.store(edit self, take clause: Clause) -> ClauseId {
  id = @clauses.size
  if clause is [first, second, ..] {
    @watches[first].push(Watch { clause: id, blocker: second })
    @watches[second].push(Watch { clause: id, blocker: first })
  }

  @clauses.push(clause)
  id
}

fn Learner.origin(self, literal: Literal) -> Origin { @origins[variable_of(literal)] }

fn Learner.assign(edit self, literal: Literal, reason: ClauseId?) {
  @truth[literal] = :yes
  @truth[opposite(literal)] = :no
  @origins[variable_of(literal)] = Origin {
    level: @level_starts.size,
    position: @trail.size,
    reason,
  }

  @trail.push(literal)
}

fn Learner.backtrack(edit self, level: Size) {
  start = @level_starts.get(level) else return
  for literal in @trail[start..] {
    @truth[literal] = :open
    @truth[opposite(literal)] = :open
    @last_values[variable_of(literal)] = is_positive(literal)
    @order.reopen(variable_of(literal))
  }

  @trail.truncate(start)
  @level_starts.truncate(level)
  @propagated = start
}

// Sets every literal that a clause forces. Returns a clause that has become false, if one has.
fn Learner.propagate(edit self) -> ClauseId? {
  while @propagated < @trail.size {
    falsified = opposite(@trail[@propagated])
    @propagated += 1
    if @visit_watches(falsified) is some(conflict) { return conflict }
  }

  none
}

fn Learner.visit_watches(edit self, falsified: Literal) -> ClauseId? {
  var at = 0
  while at < @watches[falsified].size {
    Watch { clause: id, blocker } = @watches[falsified][at]
    if @truth[blocker] == :yes {
      at += 1
      continue
    }

    edit clause = @clauses[id]
    if clause[0] == falsified { clause.swap(0, 1) }
    other = clause[0]
    watch = Watch { clause: id, blocker: other }
    if @truth[other] != :yes and clause[2..].find_where(l => @truth[l] != :no) is some(spare) {
      clause.swap(1, 2 + spare)
      @watches[clause[1]].push(watch)
      _ = @watches[falsified].swap_remove(at)
      continue
    }

    @watches[falsified][at] = watch
    at += 1
    match @truth[other] {
      :no => return id
      :open => @assign(other, id)
      :yes => {}
    }
  }

  none
}

// Learns a clause, and goes back to the earliest level at which that clause forces a literal.
fn Learner.learn_from(edit self, conflict: ClauseId) -> Step {
  if @level_starts.is_empty() { return :learned([], @reasons_for([], conflict)) }

  var clause = @analyze(conflict)
  clause.sort_by(literal => -@origin(literal).level)
  reasons = @reasons_for(clause, conflict)
  glue = Set.of(clause.map(literal => @origin(literal).level)).size
  @backtrack(if clause is [_, second, ..] { @origin(second).level } else { 0 })
  id = @store(clause)
  @assign(clause[0], id)
  if glue > 2 { @lessons.push(Lesson { clause: id, glue }) }
  :learned(clause, reasons)
}

// Takes back every guess, and forgets the less useful half of the learned clauses, apart from any
// that's a literal's reason. Restarting more often than this makes counting arguments far slower.
fn Learner.restart(edit self) -> List<ClauseId> {
  @backtrack(0)
  in_use = Set.of(@trail.filter_map(literal => @origin(literal).reason))
  @lessons.sort_by(lesson => (lesson.glue, -lesson.clause))
  worse = @lessons.split_off(@lessons.size / 2)
  forgotten = worse.map(lesson => lesson.clause).filter(id => not in_use.has(id))
  for id in forgotten { @clauses[id] = [] }
  for edit watches in @watches {
    watches.retain(watch => not @clauses[watch.clause].is_empty())
  }

  @capacity += capacity_growth
  forgotten
}

// Replaces the conflict's literals by their reasons until only one is of the current level.
fn Learner.analyze(edit self, conflict: ClauseId) -> Clause {
  var learned = Clause(), marked = List<Size>()
  var id = conflict, position = @trail.size, unresolved = 0
  loop {
    for literal in @clauses[id] {
      variable = variable_of(literal)
      level = @origins[variable].level
      if @is_marked[variable] or level == 0 { continue }
      @is_marked[variable] = true
      marked.push(variable)
      if level == @level_starts.size { unresolved += 1 } else { learned.push(literal) }
    }

    position = @trail[..position].find_last_where(literal => @is_marked[variable_of(literal)])
      else panic("a conflict involves the current level")
    unresolved -= 1
    if unresolved == 0 { break }
    id = @origin(@trail[position]).reason else panic("only a level's first literal is a guess")
  }

  learned.retain(literal => not @is_implied_by_marked(literal))
  learned.push(opposite(@trail[position]))
  for variable in marked { @is_marked[variable] = false }
  @order.promote(marked)
  learned
}

fn Learner.is_implied_by_marked(self, literal: Literal) -> Bool {
  reason = @origin(literal).reason else return false
  @clauses[reason].all(cause => @is_marked[variable_of(cause)] or @origin(cause).level == 0)
}

// Lists the clauses that lead from `conclusion` being false to the conflict, in the order they did.
fn Learner.reasons_for(edit self, conclusion: [Literal], conflict: ClauseId) -> List<ClauseId> {
  for literal in conclusion { @is_marked[variable_of(literal)] = true }

  var forced = List<Size>(), waiting: List<ClauseId> = [conflict]
  while waiting.pop() is some(id) {
    for literal in @clauses[id] {
      variable = variable_of(literal)
      if @is_marked[variable] { continue }
      @is_marked[variable] = true
      forced.push(variable)
      waiting.push(@reason_of(variable))
    }
  }

  for literal in conclusion { @is_marked[variable_of(literal)] = false }
  for variable in forced { @is_marked[variable] = false }
  forced.sort_by_int(variable => @origins[variable].position)
  forced.map(variable => @reason_of(variable)) + [conflict]
}

fn Learner.reason_of(self, variable: Size) -> ClauseId {
  @origins[variable].reason else panic("a learned clause cuts the conflict off from every guess")
}
