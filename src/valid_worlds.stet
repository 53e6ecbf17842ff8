// Finds how many people a valid world can have. That may be far below the limit for people, as when
// everyone needs a code of their own and there are few codes.
import ./grounding { unknown_world }
import ./kinds { is_well_kinded }
import ./meaning { Attempt, State }
import ./population { has_room_for }
import ./renamings { facts_of, in_standard_order, is_largest, some_renaming_is_largest }
import ./rules { Operation, Rules, person }
import ./search { setting_for }
import ./tuples { is_within }

// Every valid world permits this, so what's known of renaming a run holds for a world too.
const do_nothing = Operation { name: "", parameters: [] }

// Whether some world within the limits has this many people, and meets every condition.
pub spec fn admits_people(people: Size, rules: Rules, limits: [Size]) -> Bool {
  any state: State {
    is_within(state.sizes, limits)
      and state.sizes.get(person) == people
      and state.is_possible(rules)
      and every condition in rules.conditions { state.satisfies(condition.formula, []) }
  }
}

// Whether that's the most people in any valid world, or is none if no world is valid.
pub spec fn is_most_people(most: Size?, rules: Rules, limits: [Size]) -> Bool {
  (most is not some(people) or admits_people(people, rules, limits)) and every other: Size {
    if admits_people(other, rules, limits) { most is some(people) and other <= people }
  }
}

pub fn most_people(rules: Rules, limits: [Size]) -> Size? {
  proved require is_well_kinded(rules), has_room_for(limits)
  claim is_most_people(result, rules, limits)

  // Valid sizes can have gaps, as when everyone is married, so none can be left out.
  for people in reverse 0..limits[person] + 1 {
    if has_valid_world(people, rules, limits) { return people }
  }

  none
}

fn has_valid_world(people: Size, rules: Rules, limits: [Size]) -> Bool {
  proved require is_well_kinded(rules), limits.get(person) is some(limit) and people <= limit
  claim result == admits_people(people, rules, limits)

  var fewest = List<Size>.filled(limits.size, 0), most: List<Size> = copy limits
  fewest[person] = people
  most[person] = people
  var (circuit, world) = unknown_world(rules, fewest, most)
  spec start = world
  conditions = rules.conditions.map(condition => condition.formula)
  all_hold = world.ground_all(edit circuit, conditions, [])
  is_possible = world.is_possible(edit circuit, rules)
  ordered = in_standard_order(edit circuit, rules, world, [], [])
  wanted = circuit.all_of([is_possible, all_hold, ordered])
  inputs = circuit.satisfy(wanted) else {
    spec facts = facts_of(start.tables)
    prove every state: State {
      if is_within(fewest, state.sizes)
          and is_within(state.sizes, most)
          and state.allows(rules, do_nothing, []) {
        not is_largest(state, facts, rules, [], [])
      }
    } by {
      setting = setting_for(Attempt { state, arguments: [] }, circuit, fewest, most, rules, [])
      prove start.shows(state, setting)
    }

    prove every state: State {
      if is_within(state.sizes, limits) and state.allows(rules, do_nothing, []) {
        state.sizes.get(person) != people
      }
    } by {
      some_renaming_is_largest(Attempt { state, arguments: [] }, facts, rules, do_nothing)
    }

    return false
  }

  found = world.with_inputs(inputs)
  if found.sizes[person] != people or not found.allows(rules, do_nothing, []) {
    panic("the search found a valid world that doesn't replay")
  }

  true
}
