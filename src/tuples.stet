// Iterates over every list whose items are each below their own bound, in dictionary order.
part proofs/tuples

pub spec fn is_below(tuple: [Size], bounds: [Size]) -> Bool {
  tuple.size == bounds.size and every at in 0..bounds.size { tuple[at] < bounds[at] }
}

pub spec fn is_within(sizes: [Size], limits: [Size]) -> Bool {
  sizes.size == limits.size and every kind, size in sizes { size <= limits[kind] }
}

// Whether the first tuple has the smaller item in the first place where they differ.
pub spec fn precedes(first: [Size], second: [Size]) -> Bool {
  any at in 0..min(first.size, second.size) {
    first[at] < second[at] and every earlier in 0..at { first[earlier] == second[earlier] }
  }
}

// Has each tuple that's below the bounds exactly once, and nothing else.
pub spec fn all_below(bounds: [Size]) -> [List<Size>] {
  opaque

  claim result.size == product(bounds)
  claim every at, tuple in result { is_below(tuple, bounds) and rank(tuple, bounds) == at }

  range_list(0, product(bounds)).map(position => tuple_at(position, bounds))
}

pub type Tuples { pub readonly bounds: List<Size>, upcoming: List<Size>? }
  claim if @upcoming is some(tuple) { is_below(tuple, @bounds) }

// How many tuples have been given out.
pub spec fn Tuples.position(self) -> Int {
  claim 0 <= result <= product(@bounds)

  if @upcoming is some(tuple) { rank(tuple, @bounds) } else { product(@bounds) }
}

pub spec fn Tuples.done(self) -> [List<Size>] { all_below(@bounds)[..@position()] }

pub fn below(bounds: [Size]) -> Tuples {
  claim result.bounds == bounds and result.position() == 0

  proof zeros_come_first(List.filled(bounds.size, 0), bounds)
  Tuples { bounds, upcoming: if bounds.has(0) { none } else { List.filled(bounds.size, 0) } }
}

pub Tuples is Iterator {
  fn next(edit self) -> List<Size>? {
    claim @bounds == old @bounds
    claim result == all_below(@bounds).get((old self).position())
    claim @position() == (old self).position() + Int(result is not none)

    current = try @upcoming.take()
    @upcoming = successor(current, @bounds)
    current
  }
}

fn successor(take tuple: List<Size>, bounds: [Size]) -> List<Size>? {
  proved require is_below(tuple, bounds)
  claim match result {
    some(next) => is_below(next, bounds) and rank(next, bounds) == rank(tuple, bounds) + 1
    none => rank(tuple, bounds) + 1 == product(bounds)
  }

  spec start = tuple
  for at in reverse 0..tuple.size {
    // As in an odometer, the digits that have been passed were at their largest, and are now zero.
    invariant every i in at..tuple.size { tuple[i] == 0 and start[i] + 1 == bounds[i] }

    if tuple[at] + 1 < bounds[at] {
      tuple[at] += 1
      proof carrying_adds_one(start, tuple, bounds, at)
      return tuple
    }

    tuple[at] = 0
  }

  proof largest_comes_last(start, bounds)
  none
}

expect below([2, 1, 2]).list() == [[0, 0, 0], [0, 0, 1], [1, 0, 0], [1, 0, 1]]
expect below([]).list() == [[]]
expect below([3, 0]).list().is_empty()
