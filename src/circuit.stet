// Boolean circuits of AND gates. Constants are folded, and equal gates are shared.
import ./clauses { Clause, Literal, is_positive, is_true, opposite, positive, variable_of }
import ./solver

// The output of an input or a gate, or its opposite. Variable 0 is always false, the inputs come
// next, and then the gates.
pub type Wire = Literal

pub const low: Wire = 0
pub const high: Wire = 1

pub type Circuit { input_count: Size = 0, gates: Set<List<Wire>> = Set() }

pub fn Circuit.new() -> Circuit { Circuit {} }

pub fn constant(value: Bool) -> Wire {
  if value { high } else { low }
}

pub fn Circuit.new_input(edit self) -> Wire {
  require @gates.is_empty()

  @input_count += 1
  positive(@input_count)
}

fn Circuit.inputs(self) -> List<Wire> { List.filled_by(@input_count, at => positive(1 + at)) }

fn Circuit.first_gate(self) -> Size { 1 + @input_count }

pub fn Circuit.all_of(edit self, wires: [Wire]) -> Wire {
  var operands = wires.filter(wire => wire != high)
  operands.sort()
  operands.dedup()
  if operands.has(low) { return low }
  for at in 1..operands.size {
    if operands[at] == opposite(operands[at - 1]) { return low }
  }

  match operands {
    [] => high
    [only] => only
    else => {
      @gates.add(operands)
      positive(@first_gate() + (@gates.position(operands) else panic("it was just added")))
    }
  }
}

pub fn Circuit.any_of(edit self, wires: [Wire]) -> Wire {
  opposite(@all_of(wires.map(wire => opposite(wire))))
}

pub fn Circuit.equivalent(edit self, left: Wire, right: Wire) -> Wire {
  both = @all_of([left, right])
  either = @any_of([left, right])
  @any_of([both, opposite(either)])
}

pub fn Circuit.at_least(edit self, count: Size, wires: [Wire]) -> Wire {
  if count == 0 { return high }
  if count == 1 { return @any_of(wires) }
  if count > wires.size { return low }

  // reached[n] says that at least n of the wires so far are high.
  var reached = List.filled_by(count + 1, n => constant(n == 0))
  for wire in wires {
    for n in reverse 1..count + 1 {
      one_more = @all_of([reached[n - 1], wire])
      reached[n] = @any_of([reached[n], one_more])
    }
  }

  reached[count]
}

// Returns the inputs that are high in some setting that makes `goal` high, or none if none does.
pub fn Circuit.satisfy(self, goal: Wire) -> Set<Wire>? {
  if goal == low { return none }

  // Only the gates that feed the goal get clauses, and they're numbered as they're found.
  var needed = Set<Size>(), given: List<Clause> = [[high]], done = 0
  given.push([@renumber(goal, edit needed)])
  while done < needed.size {
    output = positive(@first_gate() + done)
    var some_operand_is_low: Clause = [output]
    for wire in @gates.key_at(needed.key_at(done)) {
      operand = @renumber(wire, edit needed)
      given.push([opposite(output), operand])
      some_operand_is_low.push(opposite(operand))
    }

    given.push(some_operand_is_low)
    done += 1
  }

  values = try solver.solve(@first_gate() + needed.size, given)
  Set.of(@inputs().filter(input => is_true(input, values)))
}

// Given inputs that make `goal` high, returns some of them that do so and have no subset that does.
pub fn Circuit.shrink(edit self, goal: Wire, take high_inputs: Set<Wire>) -> Set<Wire> {
  loop {
    others_stay_low = @inputs().filter(input => not high_inputs.has(input)).map(opposite)
    one_goes_low = @any_of(high_inputs.map(opposite))
    smaller = @all_of(others_stay_low + [one_goes_low, goal])
    high_inputs = @satisfy(smaller) else return high_inputs
  }
}

fn Circuit.renumber(self, wire: Wire, edit needed: Set<Size>) -> Literal {
  gate = Size.of(variable_of(wire) - @first_gate()) else return wire
  needed.add(gate)
  output = positive(@first_gate() + (needed.position(gate) else panic("it was just added")))
  if is_positive(wire) { output } else { opposite(output) }
}
