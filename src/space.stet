// Puts every valid world with a given number of people into a circuit, and asks the solver about an
// operation's runs from those worlds. Whatever the solver finds is replayed by ./world.
part space/faults, proofs/space

import ./arguments {
  are_lowest, are_lowest_that_exist, inputs_are, step_count, step_values, unknown_arguments,
  with_lowest_arguments,
}
import ./circuit { Circuit, Wire, all_high, high, low }
import ./clauses { Setting, opposite }
import ./counterexample { Counterexample, is_as_small, is_no_worse, is_right_for, replay }
import ./grounding { OpenWorld, inputs_match, possible_facts, unknown_world }
import ./kinds { is_well_kinded, operation_fits }
import ./meaning { Attempt, State, obligations_of, values_for }
import ./population { Sizes, members_match, optional_members }
import ./renamings { facts_of, in_standard_order, is_largest, some_renaming_is_largest }
import ./rules { Obligation, Operation, Rules, person }
import ./swaps { is_matched }
import ./terms { Term, values_of, values_with, with_known }
import ./tuples { is_within }
import ./world { Individual, Row, World, visible_to }

// The circuit's inputs choose how many there are of each other kind, the rows and the arguments.
// The order in which its gates are added decides which counterexample the solver comes to first.
pub type Space {
  pub readonly rules: read Rules,
  pub readonly operation: read Operation,
  pub readonly fewest: List<Size>,  // The range of sizes, by kind.
  pub readonly most: List<Size>,
  circuit: Circuit,
  before: OpenWorld,
  open: List<Term>,  // An argument for each parameter, for the solver to choose.
  is_possible: Wire,
  held: List<Wire>,  // Whether each condition holds before the operation.
  all_held: Wire,
}
  claim is_within(@fewest, @most) and @before.population.most == @most
  claim @circuit.input_count == input_count_for(@rules, @operation, @fewest, @most)
  // The circuit loses nothing: where its inputs choose an attempt, each wire means what it says.
  claim every attempt: Attempt, setting: Setting {
    if @encodes(attempt, @circuit, setting) {
      @before.shows(attempt.state, setting)
        and values_of(@open, setting) == attempt.arguments
        and setting.is_true(@is_possible)
        and all_high(@held, setting)
        and setting.is_true(@all_held)
    }
  }

// The runs whose arguments begin in a given way.
pub type Runs {
  pub readonly first_few: Row,
  arguments: List<Term>,
  allowed: Wire,  // Whether the world is valid, and permits the run.
  ordered: Wire,  // This is low if the world is a renaming that's skipped.
}

// Whether this is a valid world in the space's range, with arguments that meet the prerequisites.
pub spec fn Space.has(self, attempt: Attempt) -> Bool {
  is_within(@fewest, attempt.state.sizes)
    and is_within(attempt.state.sizes, @most)
    and attempt.state.allows(@rules, @operation, attempt.arguments)
}

// Whether the attempt is one of these runs, and is left in when renamings are skipped.
pub spec fn Space.tries(self, attempt: Attempt, runs: Runs) -> Bool {
  @searches(attempt) and begins_with(attempt.arguments, runs.first_few)
}

// Returns the worlds that have this many people, and are within the limit for each other kind.
pub fn Space.new(rules: Rules, operation: Operation, people: Size, limits: [Size]) -> Space {
  proved require limits.get(person) is some(limit) and people <= limit
  claim result.rules == rules and result.operation == operation
  claim is_within(result.most, limits) and result.most.get(person) == people
  claim every size: Sizes {
    (is_within(result.fewest, size.counts) and is_within(size.counts, result.most))
      == (is_within(size.counts, limits) and size.counts.get(person) == people)
  }

  var fewest = List<Size>.filled(limits.size, 0), most: List<Size> = copy limits
  fewest[person] = people
  most[person] = people
  var (circuit, before) = unknown_world(rules, fewest, most)
  open = unknown_arguments(edit circuit, operation.parameters, most)
  held = before.ground_each(edit circuit, rules.conditions.map(condition => condition.formula), [])
  is_possible = before.is_possible(edit circuit, rules)
  all_held = circuit.all_of(held)
  Space { rules, operation, fewest, most, circuit, before, open, is_possible, held, all_held }
}

// Returns the runs that have these arguments first, and leave any others to the solver.
pub fn Space.runs_from(edit self, first_few: [Individual]) -> Runs {
  claim @extends(old self) and @shows(result) and result.first_few == first_few

  parameters = @operation.parameters
  arguments = with_known([], first_few) + @open[first_few.size..]
  prove every attempt: Attempt, setting: Setting {
    if @encodes(attempt, @circuit, setting) and begins_with(attempt.arguments, first_few) {
      values_of(arguments, setting) == attempt.arguments
    }
  }

  all_exist = are_lowest_that_exist(edit @circuit, @before.population, parameters, arguments)
  permitted = @before.ground_all(edit @circuit, @operation.prerequisites, arguments)
  allowed = @circuit.all_of([@is_possible, @all_held, all_exist, permitted])
  ordered = in_standard_order(edit @circuit, @rules, @before, parameters, arguments)
  Runs { first_few, arguments, allowed, ordered }
}

// Whether some valid world permits one of the runs.
pub fn Space.can_run(edit self, runs: Runs) -> Bool {
  proved require @shows(runs)
  claim @extends(old self)
  claim if result {
    any attempt: Attempt { @has(attempt) }
  } else {
    every attempt: Attempt { not @tries(attempt, runs) }
  }

  can_start = @circuit.all_of([runs.allowed, runs.ordered])
  inputs = @circuit.satisfy(can_start) else {
    prove every attempt: Attempt { not @tries(attempt, runs) } by {
      setting = @setting_for(attempt, @circuit)
    }

    return false
  }

  (world, values) = (@before.with_inputs(inputs), values_with(runs.arguments, inputs))
  if not @replays(world, values) { panic("the search found a start that doesn't replay") }

  true
}

// Returns the world that the runs leave.
pub fn Space.world_after(edit self, runs: Runs) -> OpenWorld {
  claim @extends(old self) and @leads_to(runs, result)

  @before.updated(edit @circuit, @operation, runs.arguments)
}

// Whether one of the runs changes a row, in some valid world that permits it.
pub fn Space.changes_a_row(self, runs: Runs, after: OpenWorld) -> Bool {
  proved require @shows(runs), @leads_to(runs, after)
  claim if result {
    any attempt: Attempt {
      @has(attempt) and attempt.state.is_changed_by(@operation, attempt.arguments)
    }
  } else {
    every attempt: Attempt {
      if @tries(attempt, runs) {
        not attempt.state.is_changed_by(@operation, attempt.arguments)
      }
    }
  }

  // In the circuit itself, these gates could reorder those of a later search, and so affect which
  // counterexample is shown.
  var trial = copy @circuit
  differs = @before.differs_from(edit trial, after)
  wanted = trial.all_of([runs.allowed, runs.ordered, differs])
  inputs = trial.satisfy(wanted) else {
    prove every attempt: Attempt {
      if @tries(attempt, runs) {
        not attempt.state.is_changed_by(@operation, attempt.arguments)
      }
    } by {
      setting = @setting_for(attempt, trial)
      prove @encodes(attempt, @circuit, setting)
      prove @before.shows(attempt.state, setting)
        and after.shows_since(
          attempt.state,
          attempt.state.updated(@operation, attempt.arguments),
          setting,
        )
    }

    return false
  }

  (world, values) = (@before.with_inputs(inputs), values_with(runs.arguments, inputs))
  if not (@replays(world, values) and world.is_changed_by(@operation, values)) {
    panic("the search found a change that doesn't replay")
  }

  true
}

// Whether the plain evaluator agrees that this is one of the space's worlds, and permits the run.
fn Space.replays(self, world: World, arguments: [Individual]) -> Bool {
  proved require is_within(world.sizes, @most)
  claim result == @has(Attempt { state: world.state(), arguments })

  (every kind, count in @fewest { count <= world.sizes[kind] })
    and world.allows(@rules, @operation, arguments)
}
