# A small population registry, with update procedures that keep it consistent.

kind Address

relation alive(person: Person)
relation adult(person: Person)
relation resides(person: Person, address: Address)
relation married(person, spouse: Person)
relation parent(parent, child: Person)
relation guardian(guardian, ward: Person)

condition living_have_one_home:
  all p: Person | alive(p) implies exactly 1 home: Address | resides(p, home)
condition dead_have_no_home:
  all p: Person | resides(p, _) implies alive(p)

condition marriage_is_mutual:
  all a, b: Person | married(a, b) implies married(b, a)
condition one_spouse:
  all p: Person | at most 1 spouse: Person | married(p, spouse)
condition spouses_are_living_adults:
  all a, b: Person | married(a, b) implies a != b and alive(a) and adult(a)
condition no_marriage_to_a_descendant:
  no a, b: Person | married(a, b) and parent+(a, b)

condition two_parents:
  all child: Person | at most 2 p: Person | parent(p, child)
condition nobody_is_their_own_ancestor:
  no p: Person | parent+(p, p)

condition minors_have_a_guardian:
  all p: Person | alive(p) and not adult(p) implies guardian(_, p)
condition guardians_are_living_adults:
  all g, w: Person | guardian(g, w) implies g != w and alive(g) and adult(g) and alive(w)
condition minors_live_with_a_guardian:
  all p: Person, home: Address | resides(p, home) and not adult(p)
    implies some g: Person | guardian(g, p) and resides(g, home)

promise parents_are_for_life:
  all p, child: Person | before parent(p, child) implies parent(p, child)

operation marry(a, b: Person) {
  require a != b and alive(a) and alive(b) and adult(a) and adult(b)
  require not married(a, _) and not married(b, _)
  require not parent+(a, b) and not parent+(b, a)
  add married(a, b)
  add married(b, a)
}

operation divorce(a, b: Person) {
  require married(a, b)
  remove married(a, b)
  remove married(b, a)
}

# Minor wards move with their guardian.
operation move(p: Person, to: Address) {
  require alive(p) and adult(p)
  remove resides(p, _)
  add resides(p, to)
  remove resides(w, _) for w: Person where guardian(p, w) and not adult(w)
  add resides(w, to) for w: Person where guardian(p, w) and not adult(w)
  promise has_moved: resides(p, to)
}

operation register_birth(child, mother: Person) {
  require alive(mother) and adult(mother)
  require not alive(child) and not adult(child) and not parent(child, _) and not parent(_, child)
  add alive(child)
  add parent(mother, child)
  add guardian(mother, child)
  add resides(child, home) for home: Address where resides(mother, home)
  promise is_born: alive(child) and not before alive(child)
  promise mother_is_recorded: parent(mother, child)
}

operation come_of_age(p: Person) {
  require alive(p) and not adult(p)
  add adult(p)
  remove guardian(_, p)
}

# Each minor ward needs another guardian in the same home first.
operation register_death(p: Person) {
  require alive(p)
  require all w: Person, home: Address | guardian(p, w) and not adult(w) and resides(w, home)
    implies some g: Person | g != p and guardian(g, w) and resides(g, home)
  remove alive(p)
  remove resides(p, _)
  remove married(p, _)
  remove married(_, p)
  remove guardian(p, _)
  remove guardian(_, p)
}
