// Iterates over every list whose items are each below their own bound, in dictionary order.
pub type Tuples { bounds: List<Size>, upcoming: List<Size>? }

pub fn below(bounds: [Size]) -> Tuples {
  Tuples { bounds, upcoming: if bounds.has(0) { none } else { List.filled(bounds.size, 0) } }
}

pub Tuples is Iterator {
  fn next(edit self) -> List<Size>? {
    current = try @upcoming.take()
    @upcoming = successor(current, @bounds)
    current
  }
}

fn successor(take tuple: List<Size>, bounds: [Size]) -> List<Size>? {
  for at in reverse 0..tuple.size {
    if tuple[at] + 1 < bounds[at] {
      tuple[at] += 1
      return tuple
    }

    tuple[at] = 0
  }

  none
}

expect below([2, 1, 2]).list() == [[0, 0, 0], [0, 0, 1], [1, 0, 0], [1, 0, 1]]
expect below([]).list() == [[]]
expect below([3, 0]).list().is_empty()
