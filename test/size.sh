#!/bin/sh
# Runs the built program on populations that are far too large to try world by world.
set -eu

cat > family.rules <<'RULES'
relation parent(parent, child: Person)
condition no_cycle: no p: Person | parent+(p, p)
condition few_children: all p: Person | at most 8 c: Person | parent(p, c)

operation adopt(p, c: Person) {
  require p != c and not parent+(c, p)
  add parent(p, c)
}
RULES

# Nine people have 2^81 worlds, and none of them is a counterexample.
"$PROGRAM" family.rules --people 9 > out
echo "CLEAN     adopt keeps both conditions in every world of up to 9 people" | diff - out

# A ninth child takes ten people.
status=0
"$PROGRAM" family.rules --people 11 > out || status=$?
test "$status" -eq 1
grep -qx "BROKEN    adopt breaks few_children in a world of 10 people" out
grep -qx " *adopt keeps the other condition in every world of up to 11 people" out

# A large registry, with 200 each of relations, conditions and operations.
awk 'BEGIN {
  for (n = 0; n < 200; n++) {
    print "relation r" n "(a, b: Person)"
    print "condition c" n ": all a, b: Person | r" n "(a, b) implies r" n "(b, a)"
    print "operation o" n "(a, b: Person) { add r" n "(a, b) add r" n "(b, a) }"
  }
}' > many.rules
"$PROGRAM" many.rules > out
test "$(grep -c "^CLEAN .* keeps all 200 conditions in every world of up to 4 people$" out)" -eq 200

# Eight more kinds make 5^8 times as many sizes of world, which are far too many to try in turn.
awk 'BEGIN {
  print "relation alive(p: Person)"
  split("Address Municipality Passport Citizenship Surname Language Court School", kinds)
  for (n = 1; n <= 8; n++) {
    k = kinds[n]
    print "kind " k " relation has" k "(p: Person, x: " k ")"
    print "condition one" k ": all p: Person | at most 1 x: " k " | has" k "(p, x)"
    print "condition living" k ": all p: Person | has" k "(p, _) implies alive(p)"
    removal = n < 8 ? "remove has" k "(p, _)" : ""
    print "operation set" k "(p: Person, x: " k ") { require alive(p) " removal " add has" k "(p, x) }"
  }
}' > kinds.rules
status=0
timeout 30 "$PROGRAM" kinds.rules > out || status=$?
test "$status" -eq 1
test "$(grep -c "^CLEAN .* all 16 conditions in .* up to 4 people, .* and 4 School records$" out)" -eq 7
grep -q "^BROKEN    setSchool breaks oneSchool in a world of 1 person, .* 0 Court records and 2 School" out

# Ten people get ten codes. Showing that nothing changes takes a search of every size.
cat > codes.rules <<'RULES'
kind Code
relation alive(person: Person)
relation has_code(person: Person, code: Code)
relation guardian(guardian, ward: Person)
condition one_code: all p: Person | alive(p) implies exactly 1 c: Code | has_code(p, c)
condition own_code: all c: Code | at most 1 p: Person | has_code(p, c)
condition living: all g, w: Person | guardian(g, w) implies alive(g) and alive(w)
condition no_cycle: no p: Person | guardian+(p, p)
condition three_wards: all g: Person | at most 3 w: Person | guardian(g, w)

operation appoint(g, w: Person) {
  require g != w and alive(g) and alive(w) and not guardian+(w, g)
  add guardian(g, w)
}

operation hand_over(from, to: Person) {
  add guardian(to, w) for w: Person where guardian(from, w) and guardian(w, from)
}

operation release_when_crowded(w: Person) {
  remove guardian(_, w) where at least 10 p: Person | alive(p)
}
RULES
status=0
timeout 30 "$PROGRAM" codes.rules --people 10 > out || status=$?
test "$status" -eq 1
size="world of up to 10 people and 10 Code records"
grep -qx "BROKEN    appoint breaks three_wards in a world of 5 people and 5 Code records" out
grep -qx "UNTESTED  hand_over can run, but changes nothing in any valid $size" out
grep -qx "CLEAN     release_when_crowded keeps all 5 conditions in every $size" out

# Promises about chains before and after, and one that takes ten people to break.
cat > promises.rules <<'RULES'
relation parent(parent, child: Person)
condition no_cycle: no p: Person | parent+(p, p)
promise ancestors_stay: all a, b: Person | before parent+(a, b) implies parent+(a, b)

operation adopt(p, c: Person) {
  require p != c and not parent+(c, p)
  add parent(p, c)
  promise gains_ancestors: all a: Person | before parent+(a, p) implies parent+(a, c)
  promise few_siblings: at most 7 s: Person | s != c and before parent(p, s)
}
RULES
status=0
timeout 30 "$PROGRAM" promises.rules --people 11 > out || status=$?
test "$status" -eq 1
grep -qx "BROKEN    adopt breaks few_siblings in a world of 10 people" out
grep -qx " *adopt keeps the condition and the other 2 promises in every world of up to 11 people" out

# With that fault skipped, the rest is still searched at the same size.
timeout 30 "$PROGRAM" promises.rules --people 11 --skip few_siblings > out
diff - out <<'OUTPUT'
SKIPPED   few_siblings
CLEAN     adopt keeps the condition and the other 2 promises in every world of up to 11 people
OUTPUT

# All but one of the large registry's conditions can be skipped at once.
"$PROGRAM" many.rules $(seq -f "--skip=c%g" 199) > out
head -n 199 out > heading
seq -f "SKIPPED   c%g" 199 | diff - heading
test "$(grep -c "^CLEAN .* keeps the other condition in every world of up to 4 people$" out)" -eq 200

# The note has to rule out every way of sharing twenty codes among more than twenty people.
cat > scarce.rules <<'RULES'
kind Code
relation has_code(person: Person, code: Code)
relation abroad(person: Person)
condition one_code: all p: Person | exactly 1 c: Code | has_code(p, c)
condition own_code: all c: Code | at most 1 p: Person | has_code(p, c)
operation emigrate(p: Person) { add abroad(p) }
RULES
timeout 30 "$PROGRAM" scarce.rules --people 30 --up-to Code=20 > out
diff - out <<'OUTPUT'
CLEAN     emigrate keeps both conditions in every world of up to 30 people and 20 Code records
NOTE      no valid world within these limits has more than 20 people
OUTPUT

# Removing a row can't break a cap on the total.
cat > rights.rules <<'RULES'
kind Right kind Purpose
relation may(holder, subject: Person, right: Right, why: Purpose)
condition cap: at most 10 h, s: Person, r: Right, w: Purpose | may(h, s, r, w)
operation revoke(h, s: Person, r: Right, w: Purpose) { remove may(h, s, r, w) }
RULES
timeout 30 "$PROGRAM" rights.rules > out
size="world of up to 4 people, 4 Right records and 4 Purpose records"
echo "CLEAN     revoke keeps the condition in every $size" | diff - out

cat > wards.rules <<'RULES'
relation guardian(g, w: Person)
condition cap: at most 50 g, w: Person | guardian(g, w)
operation release(g, w: Person) { remove guardian(g, w) }
RULES
timeout 30 "$PROGRAM" wards.rules --people 10 > out
echo "CLEAN     release keeps the condition in every world of up to 10 people" | diff - out

# A correction gives the old and the new value of 14 fields, which can coincide in 2^14 ways.
awk 'BEGIN {
  for (n = 1; n <= 14; n++) {
    print "kind K" n " relation r" n "(p: Person, x: K" n ")"
    print "condition c" n ": all p: Person | at most 1 x: K" n " | r" n "(p, x)"
    parameters = parameters ", old" n ", new" n ": K" n
    needs = needs "require r" n "(p, old" n ")\n"
    changes = changes "remove r" n "(p, old" n ") add r" n "(p, new" n ")\n"
  }
  print "operation correct(p: Person" parameters ") {\n" needs changes "}"
}' > correct.rules
timeout 30 "$PROGRAM" correct.rules > out
size="world of up to 4 people$(seq -f ", 4 K%g records" 13 | tr -d '\n') and 4 K14 records"
echo "CLEAN     correct keeps all 14 conditions in every $size" | diff - out

cat "$(dirname "$0")/../examples/registry.rules" - > wedding.rules <<'RULES'
kind Surname
relation surname(person: Person, name: Surname)
condition one_surname: all p: Person | at most 1 n: Surname | surname(p, n)
operation wed(a, b, witness1, witness2, official: Person,
    old_a, old_b, name: Surname, from_a, from_b, home: Address) {
  require a != b and adult(a) and adult(b) and not married(a, _) and not married(b, _)
  require not parent+(a, b) and not parent+(b, a) and not guardian(a, _) and not guardian(b, _)
  require alive(witness1) and alive(witness2) and alive(official)
  require surname(a, old_a) and surname(b, old_b) and resides(a, from_a) and resides(b, from_b)
  add married(a, b) add married(b, a)
  remove surname(a, old_a) remove surname(b, old_b) add surname(a, name) add surname(b, name)
  remove resides(a, from_a) remove resides(b, from_b) add resides(a, home) add resides(b, home)
}
RULES
timeout 30 "$PROGRAM" wedding.rules --operation wed --people 10 > out
size="world of up to 10 people, 10 Address records and 10 Surname records"
echo "CLEAN     wed keeps all 12 conditions and the promise in every $size" | diff - out

# The highest limit for another kind is accepted, by default or by hand.
cat > addresses.rules <<'RULES'
kind Address
relation resides(person: Person, address: Address)
condition one_home: all p: Person | at most 1 a: Address | resides(p, a)
operation move(p: Person, to: Address) { add resides(p, to) }
RULES
for options in "--people 10000" "--people 1300000 --up-to Address=10000"; do
  status=0
  timeout 30 "$PROGRAM" addresses.rules $options > out || status=$?
  test "$status" -eq 1
  grep -qx "BROKEN    move breaks one_home in a world of 1 person and 2 Address records" out
done
