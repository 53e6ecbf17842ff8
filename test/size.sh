#!/bin/sh
# Runs the built program on populations that are far too large to try world by world.
set -eu

cat > family.rules <<'RULES'
relation parent(parent, child: Person)
condition no_cycle: no p: Person | parent+(p, p)
condition few_children: all p: Person | at most 8 c: Person | parent(p, c)

operation adopt(p, c: Person) {
  require p != c and not parent+(c, p)
  add parent(p, c)
}
RULES

# Nine people have 2^81 worlds, and none of them is a counterexample.
"$PROGRAM" family.rules --people 9 > out
echo "CLEAN     adopt keeps both conditions in every world of up to 9 people" | diff - out

# A ninth child takes ten people.
status=0
"$PROGRAM" family.rules --people 11 > out || status=$?
test "$status" -eq 1
grep -qx "BROKEN    adopt breaks few_children in a world of 10 people" out
grep -qx " *adopt keeps the other condition in every world of up to 11 people" out

# A large registry, with 200 each of relations, conditions and operations.
awk 'BEGIN {
  for (n = 0; n < 200; n++) {
    print "relation r" n "(a, b: Person)"
    print "condition c" n ": all a, b: Person | r" n "(a, b) implies r" n "(b, a)"
    print "operation o" n "(a, b: Person) { add r" n "(a, b) add r" n "(b, a) }"
  }
}' > many.rules
"$PROGRAM" many.rules > out
test "$(grep -c "^CLEAN .* keeps all 200 conditions in every world of up to 4 people$" out)" -eq 200

# Eight more kinds make 5^8 times as many sizes of world, which are far too many to try in turn.
awk 'BEGIN {
  print "relation alive(p: Person)"
  split("Address Municipality Passport Citizenship Surname Language Court School", kinds)
  for (n = 1; n <= 8; n++) {
    k = kinds[n]
    print "kind " k " relation has" k "(p: Person, x: " k ")"
    print "condition one" k ": all p: Person | at most 1 x: " k " | has" k "(p, x)"
    print "condition living" k ": all p: Person | has" k "(p, _) implies alive(p)"
    removal = n < 8 ? "remove has" k "(p, _)" : ""
    print "operation set" k "(p: Person, x: " k ") { require alive(p) " removal " add has" k "(p, x) }"
  }
}' > kinds.rules
status=0
timeout 30 "$PROGRAM" kinds.rules > out || status=$?
test "$status" -eq 1
test "$(grep -c "^CLEAN .* all 16 conditions in .* up to 4 people, .* and 4 School records$" out)" -eq 7
grep -q "^BROKEN    setSchool breaks oneSchool in a world of 1 person, .* 0 Court records and 2 School" out
