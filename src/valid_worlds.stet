// Finds how many people a valid world can have. That may be far below the limit for people, as when
// everyone needs a code of their own and there are few codes.
import ./kinds { is_well_kinded }
import ./meaning { Attempt, State }
import ./population { has_room_for }
import ./rules { Operation, Rules, person }
import ./space { Space, some_renaming_is_searched }
import ./tuples { is_within }

// Every valid world permits this, so a search for its runs is a search for valid worlds.
const do_nothing = Operation { name: "", parameters: [] }

// Whether some world within the limits has this many people, and meets every condition.
pub spec fn admits_people(people: Size, rules: Rules, limits: [Size]) -> Bool {
  any state: State {
    is_within(state.sizes, limits)
      and state.sizes.get(person) == people
      and state.is_possible(rules)
      and every condition in rules.conditions { state.satisfies(condition.formula, []) }
  }
}

// Whether that's the most people in any valid world, or is none if no world is valid.
pub spec fn is_most_people(most: Size?, rules: Rules, limits: [Size]) -> Bool {
  (most is not some(people) or admits_people(people, rules, limits)) and every other: Size {
    if admits_people(other, rules, limits) { most is some(people) and other <= people }
  }
}

pub fn most_people(rules: Rules, limits: [Size]) -> Size? {
  proved require is_well_kinded(rules), has_room_for(limits)
  claim is_most_people(result, rules, limits)

  // Valid sizes can have gaps, as when everyone is married, so none can be left out.
  for people in reverse 0..limits[person] + 1 {
    if has_valid_world(people, rules, limits) { return people }
  }

  none
}

fn has_valid_world(people: Size, rules: Rules, limits: [Size]) -> Bool {
  proved require is_well_kinded(rules), limits.get(person) is some(limit) and people <= limit
  claim result == admits_people(people, rules, limits)

  var space = Space(rules, do_nothing, people, limits)
  runs = space.runs_from([])
  is_found = space.can_run(runs)
  prove every state: State {
    if space.has(Attempt { state, arguments: [] }) { is_found }
  } by {
    some_renaming_is_searched(space, Attempt { state, arguments: [] })
  }

  is_found
}
