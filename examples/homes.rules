kind Address
relation alive(person: Person)
relation resides(person: Person, address: Address)

condition one_home:
  all p: Person | at most 1 home: Address | resides(p, home)
condition residents_are_alive:
  all p: Person | resides(p, _) implies alive(p)

# This forgets to remove the old address.
operation move(p: Person, to: Address) {
  require alive(p)
  add resides(p, to)
}
