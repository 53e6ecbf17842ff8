fn with_three_inputs() -> (Circuit, List<Wire>) {
  var circuit = Circuit()
  inputs = List.filled_by(3, _ => circuit.new_input())
  (circuit, inputs)
}

// Works a wire out by fixing every input, and checks that it then has just one value.
fn Circuit.value(edit self, wire: Wire, inputs: [Bool]) -> Bool {
  pins: List<Wire> = List.filled_by(inputs.size, at => positive(1 + at) + Int(not inputs[at]))
  is_high = @all_of(pins + [wire])
  is_low = @all_of(pins + [opposite(wire)])
  result = @satisfy(is_high) is not none
  expect result == (@satisfy(is_low) is none)
  result
}

// A constant, one of three inputs, or its opposite.
type SmallWire = Int where 0 <= it < 8
type SmallCount = Int where 0 <= it < 6

test "each gate gives the value of its name" (
  drawn: List<SmallWire>,
  inputs: [Bool; 3],
  count: SmallCount,
) {
  var (circuit, _) = with_three_inputs()
  wires: List<Wire> = drawn.map(wire => Size(wire))
  values = [false, inputs[0], inputs[1], inputs[2]]
  high_count = wires.count(wire => values[wire / 2] == (wire % 2 == 0))

  all = circuit.all_of(wires)
  one = circuit.any_of(wires)
  enough = circuit.at_least(count, wires)
  agree = circuit.equivalent(one, enough)
  expect circuit.value(all, inputs) == (high_count == wires.size)
  expect circuit.value(one, inputs) == (high_count > 0)
  expect circuit.value(enough, inputs) == (high_count >= count)
  expect circuit.value(agree, inputs) == ((high_count > 0) == (high_count >= count))
}

test "a count is the same whichever earlier wires it's worked out from" (
  drawn: List<(SmallWire, SmallWire)>,
  inputs: [Bool; 3],
  count: SmallCount,
) {
  var (circuit, _) = with_three_inputs()
  earlier: List<Wire> = drawn.map(pair => Size(pair.0))
  wires: List<Wire> = drawn.map(pair => Size(pair.1))
  values = [false, inputs[0], inputs[1], inputs[2]]
  high_count = wires.count(wire => values[wire / 2] == (wire % 2 == 0))

  enough = circuit.at_least_since(count, wires, earlier)
  expect circuit.value(enough, inputs) == (high_count >= count)
}

test "equal gates are shared, and a contradiction is folded" {
  var (circuit, inputs) = with_three_inputs()
  (a, b) = (inputs[0], inputs[1])
  gate = circuit.all_of([a, b])
  expect circuit.all_of([b, high, a, b]) == gate
  expect circuit.all_of([a, b, opposite(a)]) == low
}

test "a solution is the inputs that are high" {
  var (circuit, inputs) = with_three_inputs()
  goal = circuit.all_of([inputs[0], opposite(inputs[1]), inputs[2]])
  expect circuit.satisfy(goal) == Set.of([inputs[0], inputs[2]])
}

test "shrinking drops inputs that can only go together" {
  var (circuit, inputs) = with_three_inputs()
  pair = circuit.equivalent(inputs[0], inputs[1])
  goal = circuit.all_of([pair, inputs[2]])
  expect circuit.shrink(goal, Set.of(inputs)) == Set.of([inputs[2]])
}
