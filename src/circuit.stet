// Boolean circuits of AND gates. Constants are folded, and equal gates are shared.
part proofs/circuit

import ./clauses {
  Clause, Literal, Setting, all_hold, holds, is_positive, is_true, opposite, positive, variable_of,
}
import ./solver

// The output of an input or a gate, or its opposite. Variable 0 is always false, the inputs come
// next, and then the gates.
pub type Wire = Literal

pub const low: Wire = 0
pub const high: Wire = 1

pub type Circuit { pub readonly input_count: Size = 0, gates: Set<List<Wire>> = Set() }
  // A gate only reads what comes before it.
  claim every gate in 0..@gates.size {
    every wire in @gates.key_at(gate) { wire / 2 <= @input_count + gate }
  }

// Whether every gate's output is what its operands make it.
pub spec fn Circuit.agrees(self, setting: Setting) -> Bool {
  setting.is_true(high) and every gate in 0..@gates.size {
    setting.is_true(2 * (1 + @input_count + gate)) == all_high(@gates.key_at(gate), setting)
  }
}

pub spec fn all_high(wires: [Wire], setting: Setting) -> Bool {
  every wire in wires { setting.is_true(wire) }
}

pub spec fn count_high(wires: [Wire], setting: Setting) -> Int {
  wires.count(wire => setting.is_true(wire))
}

// Whether this is the earlier circuit with more gates, so that its wires mean what they did.
pub spec fn Circuit.extends(self, earlier: Circuit) -> Bool {
  @input_count == earlier.input_count and every setting: Setting {
    if @agrees(setting) { earlier.agrees(setting) }
  }
}

pub fn Circuit.new() -> Circuit { Circuit {} }

pub fn constant(value: Bool) -> Wire {
  if value { high } else { low }
}

pub fn Circuit.new_input(edit self) -> Wire {
  require @gates.is_empty()

  @input_count += 1
  positive(@input_count)
}

fn Circuit.inputs(self) -> List<Wire> { List.filled_by(@input_count, at => positive(1 + at)) }

fn Circuit.first_gate(self) -> Size { 1 + @input_count }

pub fn Circuit.all_of(edit self, wires: [Wire]) -> Wire {
  require every at in 0..wires.size { wires[at] / 2 <= @input_count + @gates.size }
  claim @extends(old self)
  claim every setting: Setting {
    if @agrees(setting) { setting.is_true(result) == all_high(wires, setting) }
  }

  var operands = wires.filter(wire => wire != high)
  operands.sort()
  operands.dedup()
  prove every wire in operands { wires.has(wire) }
  prove every wire in wires { wire == high or operands.has(wire) }
  prove every setting: Setting {
    if setting.is_true(high) { all_high(operands, setting) == all_high(wires, setting) }
  }

  if operands.has(low) { return low }
  for at in 1..operands.size {
    if operands[at] == opposite(operands[at - 1]) { return low }
  }

  match operands {
    [] => high
    [only] => only
    else => {
      @gates.add(operands)
      positive(@first_gate() + (@gates.position(operands) else panic("it was just added")))
    }
  }
}

pub fn Circuit.any_of(edit self, wires: [Wire]) -> Wire {
  claim @extends(old self)
  claim every setting: Setting {
    if @agrees(setting) {
      setting.is_true(result) == any wire in wires { setting.is_true(wire) }
    }
  }

  opposite(@all_of(wires.map(wire => opposite(wire))))
}

pub fn Circuit.equivalent(edit self, left: Wire, right: Wire) -> Wire {
  claim @extends(old self)
  claim every setting: Setting {
    if @agrees(setting) {
      setting.is_true(result) == (setting.is_true(left) == setting.is_true(right))
    }
  }

  both = @all_of([left, right])
  either = @any_of([left, right])
  @any_of([both, opposite(either)])
}

pub fn Circuit.at_least(edit self, count: Size, wires: [Wire]) -> Wire {
  claim @extends(old self)
  claim every setting: Setting {
    if @agrees(setting) {
      setting.is_true(result) == (count_high(wires, setting) >= count)
    }
  }

  if count == 0 { return high }
  if count == 1 { return @any_of(wires) }
  if count > wires.size { return low }

  @tally(count, wires)[count]
}

// The same, but worked out from how many of the earlier wires are high, and from the wires that
// differ. The solver can take exponentially long to see how two separate counts are related, even
// if just one wire differs.
pub fn Circuit.at_least_since(edit self, count: Size, wires: [Wire], earlier: [Wire]) -> Wire {
  require earlier.size == wires.size
  claim @extends(old self)
  claim every setting: Setting {
    if @agrees(setting) {
      setting.is_true(result) == (count_high(wires, setting) >= count)
    }
  }

  if count <= 1 or count > wires.size or wires == earlier { return @at_least(count, wires) }

  (lost, gained) = @differences(earlier, wires)
  if is_quicker_afresh(count, lost.size, wires.size) { return @at_least(count, wires) }

  // The earlier count goes further, so that enough may be left after the losses.
  height = count + min(lost.size, count)
  var reached = @tally(height, earlier)
  spec start = reached
  may_be_cut_off = reached[height]
  @count_down(edit reached, lost)
  spec lowered = reached
  @count_up(edit reached, gained)
  prove every setting: Setting {
    if @agrees(setting) {
      seen = min(count_high(earlier, setting), height)
      left = max(seen - count_high(lost, setting), 0)
      reads(start, Total { count: seen }, setting)
        and reads(lowered, Total { count: left }, setting)
        and reads(reached, Total { count: left + count_high(gained, setting) }, setting)
    }
  }

  if lost.size <= count { return reached[count] }

  // If the earlier count was cut off, `reached` may be too low, and the wires are counted afresh.
  afresh = @at_least(count, wires)
  is_enough_anyway = @all_of([may_be_cut_off, afresh])
  @any_of([reached[count], is_enough_anyway])
}

// Whether the solver does better with a new count than with one that's worked out from the earlier
// one. The answer is the same either way, so this goes by what was timed.
//
// Two is what `at most 1` and `exactly 1` count to. The solver can compare two separate counts that
// are that low, but higher ones soon take it far too long, however many wires may be lost.
//
// Working it out adds gates for each wire that may be lost. If that's most of them, as when a
// person's one record is replaced, they only slow the solver down. If it's a few, as when one row
// is removed, they save it from comparing all the rest. Half is just a point between those two
// cases.
fn is_quicker_afresh(count: Size, lost_count: Size, wire_count: Size) -> Bool {
  count == 2 and lost_count > wire_count / 2
}

// Returns a wire for each place that may have gone low, and one for each that may have gone high.
fn Circuit.differences(edit self, earlier: [Wire], wires: [Wire]) -> (List<Wire>, List<Wire>) {
  proved require earlier.size == wires.size
  claim @extends(old self)
  claim every setting: Setting {
    if @agrees(setting) { is_change(earlier, wires, result.0, result.1, setting) }
  }

  var lost = List<Wire>(), gained = List<Wire>()
  for at, wire in wires {
    invariant every setting: Setting {
      if @agrees(setting) { is_change(earlier[..at], wires[..at], lost, gained, setting) }
    }

    is_lost = @all_of([earlier[at], opposite(wire)])
    is_gained = @all_of([opposite(earlier[at]), wire])
    if is_lost != low { lost.push(is_lost) }
    if is_gained != low { gained.push(is_gained) }
  }

  (lost, gained)
}

// Returns a wire for each n up to the height, which says that at least n of the wires are high.
fn Circuit.tally(edit self, height: Size, wires: [Wire]) -> List<Wire> {
  claim @extends(old self) and result.size == height + 1
  claim every setting: Setting {
    if @agrees(setting) {
      reads(result, Total { count: count_high(wires, setting) }, setting)
    }
  }

  var reached = List.filled_by(height + 1, n => constant(n == 0))

  @count_up(edit reached, wires)
  reached
}

// Adds one to a tally for each wire that's high.
fn Circuit.count_up(edit self, edit reached: List<Wire>, wires: [Wire]) {
  claim @extends(old self) and reached.size == old reached.size
  claim every start: Total, setting: Setting {
    if @agrees(setting) and start.count >= 0 and reads(old reached, start, setting) {
      reads(reached, Total { count: start.count + count_high(wires, setting) }, setting)
    }
  }

  for at, wire in wires {
    for n in reverse 1..reached.size {
      invariant every start: Total, setting: Setting {
        seen = start.count + count_high(wires[..at], setting)
        if @agrees(setting) and start.count >= 0 and reads(old reached, start, setting) {
          every i, enough in reached {
            setting.is_true(enough) == (seen + Int(i >= n and setting.is_true(wire)) >= i)
          }
        }
      }

      one_more = @all_of([reached[n - 1], wire])
      reached[n] = @any_of([reached[n], one_more])
    }
  }
}

// Takes one from a tally for each wire that's high, and stops at zero.
fn Circuit.count_down(edit self, edit reached: List<Wire>, wires: [Wire]) {
  claim @extends(old self) and reached.size == old reached.size
  claim every start: Total, setting: Setting {
    if @agrees(setting) and 0 <= start.count < reached.size and reads(old reached, start, setting) {
      reads(reached, Total { count: max(start.count - count_high(wires, setting), 0) }, setting)
    }
  }

  for at, wire in wires {
    for n in 1..reached.size {
      invariant every start: Total, setting: Setting {
        left = start.count - count_high(wires[..at], setting)
        if @agrees(setting)
            and 0 <= start.count < reached.size
            and reads(old reached, start, setting) {
          every i, enough in reached {
            setting.is_true(enough) == (max(left - Int(i < n and setting.is_true(wire)), 0) >= i)
          }
        }
      }

      has_spare = if n + 1 < reached.size { reached[n + 1] } else { low }
      stays = @all_of([reached[n], opposite(wire)])
      reached[n] = @any_of([has_spare, stays])
    }
  }
}

// Returns the inputs that are high in some setting that makes `goal` high, or none if none does.
pub fn Circuit.satisfy(self, goal: Wire) -> Set<Wire>? {
  claim if result is none {
    every setting: Setting {
      if @agrees(setting) { not setting.is_true(goal) }
    }
  }

  if goal == low { return none }

  // Only the gates that feed the goal get clauses, and they're numbered as they're found.
  var needed = Set<Size>(), given: List<Clause> = [[high]], done = 0
  given.push([@renumber(goal, edit needed)])
  while done < needed.size {
    output = positive(@first_gate() + done)
    var some_operand_is_low: Clause = [output]
    gate = needed.key_at(done)
    operands = @gates.key_at(gate)
    for at, wire in operands {
      invariant done < needed.size and needed.key_at(done) == gate
      invariant @loses_nothing(goal, needed, given)
      invariant every setting: Setting, renumbered: Setting {
        if @is_renumbering(needed, setting, renumbered) {
          holds(some_operand_is_low, renumbered)
            == (renumbered.is_true(output) or not all_high(operands[..at], setting))
        }
      }

      operand = @renumber(wire, edit needed)
      given.push([opposite(output), operand])
      some_operand_is_low.push(opposite(operand))
    }

    given.push(some_operand_is_low)
    done += 1
  }

  prove every setting: Setting {
    if @agrees(setting) and setting.is_true(goal) { all_hold(given, @renumbered(needed, setting)) }
  }

  values = try solver.solve(@first_gate() + needed.size, given)
  Set.of(@inputs().filter(input => is_true(input, values)))
}

// Given inputs that make `goal` high, returns some of them that do so and have no subset that does.
pub fn Circuit.shrink(edit self, goal: Wire, take high_inputs: Set<Wire>) -> Set<Wire> {
  claim @extends(old self)

  loop {
    others_stay_low = @inputs().filter(input => not high_inputs.has(input)).map(opposite)
    one_goes_low = @any_of(high_inputs.map(opposite))
    smaller = @all_of(others_stay_low + [one_goes_low, goal])
    high_inputs = @satisfy(smaller) else return high_inputs
  }
}

fn Circuit.renumber(self, wire: Wire, edit needed: Set<Size>) -> Literal {
  claim needed.size >= old needed.size
  claim every at in 0..old needed.size { needed.key_at(at) == (old needed).key_at(at) }
  claim every setting: Setting, renumbered: Setting {
    if @is_renumbering(needed, setting, renumbered) {
      @is_renumbering(old needed, setting, renumbered)
        and renumbered.is_true(result) == setting.is_true(wire)
    }
  }

  gate = Size.of(variable_of(wire) - @first_gate()) else return wire
  needed.add(gate)
  output = positive(@first_gate() + (needed.position(gate) else panic("it was just added")))
  if is_positive(wire) { output } else { opposite(output) }
}
