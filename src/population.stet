// How many individuals of each kind there are, when that isn't known yet. One circuit then stands
// for a whole range of sizes, which are far too many to try in turn if there are several kinds.
part proofs/population

import ./circuit { Circuit, Wire, all_high, high, low }
import ./clauses { Setting, opposite }
import ./meaning { bounds_for }
import ./rules { KindId, Variable }
import ./tuples { is_below, is_within, precedes }
import ./world { Individual }

// A search adds one person at a time, but makes room for all of each other kind from the start.
pub const max_others = 10_000

pub spec fn has_room_for(limits: [Size]) -> Bool {
  every kind in 1..limits.size { limits[kind] <= max_others }
}

pub type Population {
  pub readonly most: List<Size>,  // By kind.
  presence: List<List<Wire>>,     // By kind and individual: whether that one exists.
}
  claim @presence.size == @most.size
  claim every kind, wires in @presence { wires.size == @most[kind] }

// Whether the wires that are high in this setting are those of just the individuals who exist.
pub spec fn Population.shows(self, sizes: [Size], setting: Setting) -> Bool {
  is_within(sizes, @most)
    and every kind, wires in @presence { counts_to(wires, sizes[kind], setting) }
}

spec fn counts_to(wires: [Wire], count: Size, setting: Setting) -> Bool {
  every individual, wire in wires { setting.is_true(wire) == (individual < count) }
}

// Returns a new circuit, with an input for each individual who may or may not exist.
pub fn unknown_population(fewest: [Size], most: [Size]) -> (Circuit, Population) {
  proved require is_within(fewest, most)
  spec members = optional_members(fewest, most, most.size)
  claim result.1.most == most and result.0.input_count == members.size

  // Every size in the range is some choice of the inputs.
  claim every size: Sizes, setting: Setting {
    if is_within(fewest, size.counts)
        and is_within(size.counts, most)
        and members_match(members, size.counts, setting) {
      result.1.shows(size.counts, setting)
    }
  }

  var circuit = Circuit(), presence = List<List<Wire>>()
  for kind, count in most {
    spec earlier = optional_members(fewest, most, kind)

    invariant presence.size == kind and circuit.input_count == earlier.size
    invariant every size: Sizes, setting: Setting {
      if is_within(fewest, size.counts) and members_match(earlier, size.counts, setting) {
        every at, wires in presence { counts_to(wires, size.counts[at], setting) }
      }
    }

    var wires = List<Wire>.filled(fewest[kind], high)
    for individual in fewest[kind]..count {
      spec so_far = earlier + members_between(kind, fewest[kind], individual)

      invariant wires.size == individual and circuit.input_count == so_far.size

      wires.push(circuit.new_input())
    }

    presence.push(wires)
  }

  (circuit, Population { most, presence })
}

// Returns the sizes that these inputs choose.
pub fn Population.sizes_with(self, high_inputs: Set<Wire>) -> List<Size> {
  claim is_within(result, @most)

  @presence.map(wires => wires.count(wire => wire == high or high_inputs.has(wire)))
}

// Returns a wire that's high if the individual exists.
pub fn Population.has(self, kind: KindId, individual: Individual) -> Wire {
  claim every size: Sizes, setting: Setting {
    if setting.is_true(high) and @shows(size.counts, setting) {
      setting.is_true(result) == (individual < size.counts[kind])
    }
  }

  @presence[kind].get(individual) else low
}

// Returns a wire that's high if the individual that's chosen for each variable exists.
pub fn Population.has_each(
  self,
  edit circuit: Circuit,
  variables: [Variable],
  choice: [Individual],
) -> Wire {
  require choice.size == variables.size
  claim circuit.extends(old circuit)
  claim every size: Sizes, setting: Setting {
    if circuit.agrees(setting) and @shows(size.counts, setting) {
      setting.is_true(result) == is_below(choice, bounds_for(variables, size.counts))
    }
  }

  circuit.all_of(List.filled_by(variables.size, at => @has(variables[at].kind, choice[at])))
}

// Returns a wire that's high if those who exist have the lowest numbers, as they do in any world.
pub fn Population.has_no_gaps(self, edit circuit: Circuit) -> Wire {
  claim circuit.extends(old circuit)
  claim every size: Sizes, setting: Setting {
    if circuit.agrees(setting) and @shows(size.counts, setting) { setting.is_true(result) }
  }

  var in_order = List<Wire>()
  for wires in @presence {
    invariant every size: Sizes, setting: Setting {
      if circuit.agrees(setting) and @shows(size.counts, setting) { all_high(in_order, setting) }
    }

    for at in 1..wires.size {
      in_order.push(circuit.any_of([opposite(wires[at]), wires[at - 1]]))
    }
  }

  circuit.all_of(in_order)
}

// Returns a wire that's high if there are fewer than `other` has, of the first kind that differs.
pub fn Population.is_smaller(self, edit circuit: Circuit, other: [Size]) -> Wire {
  require other.size == @most.size
  claim circuit.extends(old circuit)
  claim every size: Sizes, setting: Setting {
    if circuit.agrees(setting) and @shows(size.counts, setting) {
      setting.is_true(result) == precedes(size.counts, other)
    }
  }

  var is_smaller = low, is_tied = high
  for kind, count in other {
    invariant every size: Sizes, setting: Setting {
      if circuit.agrees(setting) and @shows(size.counts, setting) {
        setting.is_true(is_tied) == (every at in 0..kind { size.counts[at] == other[at] })
          and setting.is_true(is_smaller) == precedes(size.counts[..kind], other)
      }
    }

    has_fewer = if count == 0 { low } else { opposite(@has(kind, count - 1)) }
    wins_here = circuit.all_of([is_tied, has_fewer])
    is_smaller = circuit.any_of([is_smaller, wins_here])
    is_tied = circuit.all_of([is_tied, opposite(has_fewer), opposite(@has(kind, count))])
  }

  is_smaller
}
