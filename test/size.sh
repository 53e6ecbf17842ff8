#!/bin/sh
# Runs the built program on large populations and large files, which are far too large to try world
# by world. Limits on a total are in totals.py, and many parameters are in forms.py.
set -eu

# Runs a command, with its output in `out`, and expects the exit code that's given first.
exits_with() {
  expected=$1 status=0
  shift
  "$@" > out || status=$?
  test "$status" -eq "$expected"
}

quickly() { timeout 30 "$PROGRAM" "$@"; }

a_large_family() {
  cat > family.rules <<'RULES'
    relation parent(parent, child: Person)
    condition no_cycle: no p: Person | parent+(p, p)
    condition few_children: all p: Person | at most 8 c: Person | parent(p, c)

    operation adopt(p, c: Person) {
      require p != c and not parent+(c, p)
      add parent(p, c)
    }
RULES

  # Nine people have 2^81 worlds, and none of them is a counterexample.
  exits_with 0 "$PROGRAM" family.rules --people 9
  echo "CLEAN     adopt keeps both conditions in every world of up to 9 people" | diff - out

  # A ninth child takes ten people.
  exits_with 1 "$PROGRAM" family.rules --people 11
  grep -qx "BROKEN    adopt breaks few_children in a world of 10 people" out
  grep -qx " *adopt keeps the other condition in every world of up to 11 people" out
}

# Ten people get ten codes. Showing that nothing changes takes a search of every size.
a_code_for_everyone() {
  cat > codes.rules <<'RULES'
    kind Code
    relation alive(person: Person)
    relation has_code(person: Person, code: Code)
    relation guardian(guardian, ward: Person)
    condition one_code: all p: Person | alive(p) implies exactly 1 c: Code | has_code(p, c)
    condition own_code: all c: Code | at most 1 p: Person | has_code(p, c)
    condition living: all g, w: Person | guardian(g, w) implies alive(g) and alive(w)
    condition no_cycle: no p: Person | guardian+(p, p)
    condition three_wards: all g: Person | at most 3 w: Person | guardian(g, w)

    operation appoint(g, w: Person) {
      require g != w and alive(g) and alive(w) and not guardian+(w, g)
      add guardian(g, w)
    }

    operation hand_over(from, to: Person) {
      add guardian(to, w) for w: Person where guardian(from, w) and guardian(w, from)
    }

    operation release_when_crowded(w: Person) {
      remove guardian(_, w) where at least 10 p: Person | alive(p)
    }
RULES
  exits_with 1 quickly codes.rules --people 10
  size="world of up to 10 people and 10 Code records"
  grep -qx "BROKEN    appoint breaks three_wards in a world of 5 people and 5 Code records" out
  grep -qx "UNTESTED  hand_over can run, but changes nothing in any valid $size" out
  grep -qx "CLEAN     release_when_crowded keeps all 5 conditions in every $size" out
}

# The note has to rule out every way of sharing twenty codes among more than twenty people.
too_few_codes() {
  cat > scarce.rules <<'RULES'
    kind Code
    relation has_code(person: Person, code: Code)
    relation abroad(person: Person)
    condition one_code: all p: Person | exactly 1 c: Code | has_code(p, c)
    condition own_code: all c: Code | at most 1 p: Person | has_code(p, c)
    operation emigrate(p: Person) { add abroad(p) }
RULES
  exits_with 0 quickly scarce.rules --people 30 --up-to Code=20
  diff - out <<'OUTPUT'
CLEAN     emigrate keeps both conditions in every world of up to 30 people and 20 Code records
NOTE      no valid world within these limits has more than 20 people
OUTPUT
}

# Two promises are about chains before and after, and another takes ten people to break.
promises_in_a_large_family() {
  cat > promises.rules <<'RULES'
    relation parent(parent, child: Person)
    condition no_cycle: no p: Person | parent+(p, p)
    promise ancestors_stay: all a, b: Person | before parent+(a, b) implies parent+(a, b)

    operation adopt(p, c: Person) {
      require p != c and not parent+(c, p)
      add parent(p, c)
      promise gains_ancestors: all a: Person | before parent+(a, p) implies parent+(a, c)
      promise few_siblings: at most 7 s: Person | s != c and before parent(p, s)
    }
RULES
  exits_with 1 quickly promises.rules --people 11
  grep -qx "BROKEN    adopt breaks few_siblings in a world of 10 people" out
  grep -qx " *adopt keeps the condition and the other 2 promises in every world of up to 11 people" out

  # With that fault skipped, the rest is still searched at the same size.
  exits_with 0 quickly promises.rules --people 11 --skip few_siblings
  diff - out <<'OUTPUT'
SKIPPED   few_siblings
CLEAN     adopt keeps the condition and the other 2 promises in every world of up to 11 people
OUTPUT
}

# The highest limit for another kind is accepted, by default or by hand.
ten_thousand_addresses() {
  cat > addresses.rules <<'RULES'
    kind Address
    relation resides(person: Person, address: Address)
    condition one_home: all p: Person | at most 1 a: Address | resides(p, a)
    operation move(p: Person, to: Address) { add resides(p, to) }
RULES
  for options in "--people 10000" "--people 1300000 --up-to Address=10000"; do
    exits_with 1 quickly addresses.rules $options
    grep -qx "BROKEN    move breaks one_home in a world of 1 person and 2 Address records" out
  done
}

# The file has 200 each of relations, conditions and operations.
many_rules() {
  awk 'BEGIN {
    for (n = 0; n < 200; n++) {
      print "relation r" n "(a, b: Person)"
      print "condition c" n ": all a, b: Person | r" n "(a, b) implies r" n "(b, a)"
      print "operation o" n "(a, b: Person) { add r" n "(a, b) add r" n "(b, a) }"
    }
  }' > many.rules
  exits_with 0 "$PROGRAM" many.rules
  test "$(grep -c "^CLEAN .* keeps all 200 conditions in every world of up to 4 people$" out)" -eq 200

  # All but one of its conditions can be skipped at once.
  exits_with 0 "$PROGRAM" many.rules $(seq -f "--skip=c%g" 199)
  head -n 199 out > heading
  seq -f "SKIPPED   c%g" 199 | diff - heading
  test "$(grep -c "^CLEAN .* keeps the other condition in every world of up to 4 people$" out)" -eq 200
}

# Eight more kinds make 5^8 times as many sizes of world, which are far too many to try in turn.
many_kinds() {
  awk 'BEGIN {
    print "relation alive(p: Person)"
    split("Address Municipality Passport Citizenship Surname Language Court School", kinds)
    for (n = 1; n <= 8; n++) {
      k = kinds[n]
      print "kind " k " relation has" k "(p: Person, x: " k ")"
      print "condition one" k ": all p: Person | at most 1 x: " k " | has" k "(p, x)"
      print "condition living" k ": all p: Person | has" k "(p, _) implies alive(p)"
      removal = n < 8 ? "remove has" k "(p, _)" : ""
      print "operation set" k "(p: Person, x: " k ") { require alive(p) " removal " add has" k "(p, x) }"
    }
  }' > kinds.rules
  exits_with 1 quickly kinds.rules
  test "$(grep -c "^CLEAN .* all 16 conditions in .* up to 4 people, .* and 4 School records$" out)" -eq 7
  grep -q "^BROKEN    setSchool breaks oneSchool in a world of 1 person, .* 0 Court records and 2 School" out
}

# Each name is printed as it starts, so the last one says which failed.
for scenario in a_large_family a_code_for_everyone too_few_codes promises_in_a_large_family \
    ten_thousand_addresses many_rules many_kinds; do
  echo "$scenario"
  "$scenario"
done
