part of circuit

// Works out every gate from the inputs. So no choice of inputs is without a setting that agrees.
pub spec fn Circuit.settled(self, inputs: [Bool]) -> Setting {
  opaque

  require inputs.size == @input_count
  claim @agrees(result)
  claim every at, value in inputs { result.is_true(2 * (1 + at)) == value }

  Setting { values: @values_up_to(inputs, @gates.size) }
}

spec fn Circuit.values_up_to(self, inputs: [Bool], gate_count: Int) -> [Bool] {
  require inputs.size == @input_count, 0 <= gate_count <= @gates.size
  decreases gate_count
  claim result.size == 1 + inputs.size + gate_count and not result[0]
  claim every at, value in inputs { result[1 + at] == value }
  claim every gate in 0..gate_count {
    result[1 + inputs.size + gate] == all_high(@gates.key_at(gate), Setting { values: result })
  }

  if gate_count == 0 { return [false] + inputs }
  earlier = @values_up_to(inputs, gate_count - 1)
  values = earlier + [all_high(@gates.key_at(gate_count - 1), Setting { values: earlier })]
  prove every gate in 0..gate_count {
    all_high(@gates.key_at(gate), Setting { values })
      == all_high(@gates.key_at(gate), Setting { values: earlier })
  }

  values
}

// Whether `renumbered` is the same setting, in the solver's numbering of the needed gates.
spec fn Circuit.is_renumbering(
  self,
  needed: Set<Size>,
  setting: Setting,
  renumbered: Setting,
) -> Bool {
  first = 1 + @input_count
  (every wire in 0..2 * first { renumbered.is_true(wire) == setting.is_true(wire) })
    and every at in 0..needed.size {
      renumbered.is_true(2 * (first + at)) == setting.is_true(2 * (first + needed.key_at(at)))
    }
}

spec fn Circuit.renumbered(self, needed: Set<Size>, setting: Setting) -> Setting {
  opaque

  claim @is_renumbering(needed, setting, result)

  first = 1 + @input_count
  inputs = range_list(0, first).map(variable => setting.is_true(2 * variable))
  gates = needed.keys().map(gate => setting.is_true(2 * (first + gate)))
  Setting { values: inputs + gates }
}

// Whether the clauses admit every setting of the circuit that makes the goal high.
spec fn Circuit.loses_nothing(self, goal: Wire, needed: Set<Size>, given: [Clause]) -> Bool {
  every setting: Setting, renumbered: Setting {
    if @agrees(setting) and setting.is_true(goal) and @is_renumbering(needed, setting, renumbered) {
      all_hold(given, renumbered)
    }
  }
}

spec data Total { count: Int }

// Whether each wire of a tally is high just if the total has reached its position.
spec fn reads(reached: [Wire], total: Total, setting: Setting) -> Bool {
  every n, wire in reached { setting.is_true(wire) == (total.count >= n) }
}

// Whether the count of the wires is that of the earlier ones, less what's lost, plus what's gained.
spec fn is_change(
  earlier: [Wire],
  wires: [Wire],
  lost: [Wire],
  gained: [Wire],
  setting: Setting,
) -> Bool {
  kept = count_high(earlier, setting) - count_high(lost, setting)
  kept >= 0 and count_high(wires, setting) == kept + count_high(gained, setting)
}
