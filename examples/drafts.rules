# First drafts of some procedures. All but `divorce` have a fault.

relation alive(person: Person)
relation married(person, spouse: Person)
relation guardian(guardian, ward: Person)

condition marriage_is_mutual:
  all a, b: Person | married(a, b) implies a != b and married(b, a)
condition one_spouse:
  all p: Person | at most 1 spouse: Person | married(p, spouse)
condition spouses_are_alive:
  all p: Person | married(p, _) implies alive(p)
condition no_guardianship_cycle:
  no p: Person | guardian+(p, p)

# Only asks whether the first partner is free.
operation marry(a, b: Person) {
  require a != b and alive(a) and alive(b)
  require not married(a, _)
  add married(a, b)
  add married(b, a)
}

operation divorce(a, b: Person) {
  require married(a, b)
  remove married(a, b)
  remove married(b, a)
}

# Leaves the widow's half of the marriage on record.
operation register_death(p: Person) {
  require alive(p)
  remove alive(p)
  remove married(p, _)
}

# Rules out a cycle of two, but not a longer one.
operation appoint_guardian(g, w: Person) {
  require g != w and not guardian(w, g)
  add guardian(g, w)
}

# Drops the old guardian and forgets the new one. Every condition still holds.
operation hand_over(from, to, w: Person) {
  require guardian(from, w) and to != from and to != w and not guardian+(w, to)
  remove guardian(from, w)
  promise handed_over: guardian(to, w)
}
