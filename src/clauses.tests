// a implies b, b implies c, and one of a, b and c is true.
const known: List<Clause> = [[1, 2], [3, 4], [0, 2, 4]]

test "a chain of forced literals that ends in a conflict is accepted" {
  expect follows([1, 4], known, [0, 1])
  expect follows([4], known, [1, 0, 2])
}

test "reasons that don't end in a conflict, or that skip a step, are refused" {
  expect not follows([4], known, [])
  expect not follows([4], known, [1, 0])
  expect not follows([4], known, [2, 1, 0])
  expect not follows([], known, [0, 1, 2])
}

expect follows([], [[0, 0], [1]], [0, 1])
