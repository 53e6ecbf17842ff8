// A tuple is read as a number whose digits each have their own base. That's its rank.
part of tuples

pub spec fn product(bounds: [Size]) -> Int {
  claim result >= 0

  last = bounds.last() else return 1
  product(bounds[..bounds.size - 1]) * last
}

pub spec fn rank(tuple: [Size], bounds: [Size]) -> Int {
  claim if is_below(tuple, bounds) { 0 <= result < product(bounds) }

  if bounds.size == 0 or tuple.size != bounds.size { return 0 }
  end = bounds.size - 1
  rank(tuple[..end], bounds[..end]) * bounds[end] + tuple[end]
}

spec fn tuple_at(position: Int, bounds: [Size]) -> [Size] {
  require 0 <= position < product(bounds)
  decreases bounds.size
  claim is_below(result, bounds) and rank(result, bounds) == position

  last = bounds.last() else return []
  tuple_at(position / last, bounds[..bounds.size - 1]) + [Size(position % last)]
}

proof fn ranks_differ(a: [Size], b: [Size], bounds: [Size]) {
  require is_below(a, bounds), is_below(b, bounds), rank(a, bounds) == rank(b, bounds)
  claim a == b

  if bounds.size > 0 {
    end = bounds.size - 1
    ranks_differ(a[..end], b[..end], bounds[..end])
  }
}

pub proof fn none_is_left_out(tuple: [Size], bounds: [Size]) {
  require is_below(tuple, bounds)
  claim all_below(bounds)[rank(tuple, bounds)] == tuple

  ranks_differ(all_below(bounds)[rank(tuple, bounds)], tuple, bounds)
}

proof fn zeros_come_first(zeros: [Size], bounds: [Size]) {
  require every digit in zeros { digit == 0 }
  claim rank(zeros, bounds) == 0
  claim if bounds.has(0) { product(bounds) == 0 }

  if bounds.size > 0 {
    zeros_come_first(zeros[..max(zeros.size - 1, 0)], bounds[..bounds.size - 1])
  }
}

proof fn largest_comes_last(tuple: [Size], bounds: [Size]) {
  require tuple.size == bounds.size, every at in 0..bounds.size { tuple[at] + 1 == bounds[at] }
  claim rank(tuple, bounds) + 1 == product(bounds)

  if bounds.size > 0 {
    largest_comes_last(tuple[..bounds.size - 1], bounds[..bounds.size - 1])
  }
}

proof fn carrying_adds_one(tuple: [Size], next: [Size], bounds: [Size], at: Int) {
  require tuple.size == bounds.size, next.size == bounds.size, 0 <= at < bounds.size
  require every i in 0..at { next[i] == tuple[i] }
  require next[at] == tuple[at] + 1
  require every i in at + 1..bounds.size { next[i] == 0 and tuple[i] + 1 == bounds[i] }
  claim rank(next, bounds) == rank(tuple, bounds) + 1

  end = bounds.size - 1
  if at < end {
    carrying_adds_one(tuple[..end], next[..end], bounds[..end], at)
  }
}

pub proof fn has_just_those_below(bounds: [Size], tuple: [Size]) {
  about all_below(bounds), is_below(tuple, bounds)
  claim all_below(bounds).has(tuple) == is_below(tuple, bounds)

  if is_below(tuple, bounds) { none_is_left_out(tuple, bounds) }
}

// If each item that passes one test has its own partner that passes another, as many pass that.
pub proof fn count_by_partners<T: Exact>(
  items: [T],
  passes: fn(T) -> Bool,
  others: [T],
  other_passes: fn(T) -> Bool,
  partner: fn(T) -> T,
) {
  require every item in items {
    if passes(item) { others.has(partner(item)) and other_passes(partner(item)) }
  }

  require every j in 0..items.size {
    every i in 0..j { partner(items[i]) != partner(items[j]) }
  }

  decreases items.size
  claim items.count(passes) <= others.count(other_passes)

  if items.last() is some(last) {
    earlier = items[..items.size - 1]
    if passes(last) and others.find(partner(last)) is some(at) {
      count_by_partners(earlier, passes, others.without(at), other_passes, partner)
    } else {
      count_by_partners(earlier, passes, others, other_passes, partner)
    }
  }
}

// Going through larger bounds, and leaving out what's beyond the smaller ones, counts the same.
pub proof fn counts_within(bounds: [Size], larger: [Size], passes: fn(List<Size>) -> Bool) {
  (few, many) = (all_below(bounds), all_below(larger))

  require is_within(bounds, larger)

  claim many.count(tuple => few.has(tuple) and passes(tuple)) == few.count(passes)

  prove every tuple in few { is_below(tuple, larger) and many.has(tuple) }
  count_by_partners(few, passes, many, tuple => few.has(tuple) and passes(tuple), tuple => tuple)
  count_by_partners(many, tuple => few.has(tuple) and passes(tuple), few, passes, tuple => tuple)
}

pub proof fn one_comes_first(first: [Size], second: [Size]) {
  require first.size == second.size
  claim first == second or precedes(first, second) or precedes(second, first)

  if not first.is_empty() {
    one_comes_first(first[..first.size - 1], second[..second.size - 1])
  }
}
