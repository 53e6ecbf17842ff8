part of population

pub spec data Sizes { counts: List<Size> }
pub spec data Member { kind: KindId, individual: Individual }

// Those of the first few kinds who may or may not exist, in the order of a circuit's inputs.
pub spec fn optional_members(fewest: [Size], most: [Size], kind_count: Int) -> [Member] {
  decreases kind_count

  if not (0 < kind_count <= min(fewest.size, most.size)) { return [] }
  kind = kind_count - 1
  optional_members(fewest, most, kind) + members_between(KindId(kind), fewest[kind], most[kind])
}

spec fn members_between(kind: KindId, first: Size, end: Size) -> [Member] {
  range_list(first, end).map(individual => Member { kind, individual: Individual(individual) })
}

pub spec fn Member.exists(self, sizes: [Size]) -> Bool { @individual < (sizes.get(@kind) else 0) }

// Whether each input is high just if the individual in that position exists.
pub spec fn members_match(members: [Member], sizes: [Size], setting: Setting) -> Bool {
  setting.is_true(high)
    and every at, member in members { setting.is_true(2 * (1 + at)) == member.exists(sizes) }
}
