# Reviews

## 2027-01-08, at commit 2854841
I found no wrong verdict, wrong counterexample or panic. There are two lesser bugs: a check that
takes minutes, and a name that's refused.

### What I tried
- 3,000 new random files with promises against brute force, and again with each rule skipped in turn
  (10,544 checks). All 11,218 counterexamples replayed, had no row to spare, and had the right
  `(unchanged)` and `Empty before and after` notes.
- examples/drafts.rules cut short at every byte, and 8,000 copies of the examples with one token
  changed. A file given twice over, through a link or a pipe, in UTF-16, and the program's own output
  as its input. A full or closed output.
- Odd, repeated and out-of-range options, `before` and `promise` as names of relations and variables,
  names in other scripts, the largest count, and nesting near the limit.
- The time for wide relations, many parameters, quotas, chains, and a code for each person.

### Bug 1: an operation with many parameters takes minutes, even at the default limits
**Input.** A correction form, with the old and the new value of each of a person's 14 fields:

    awk -v n=14 'BEGIN {
      for (i = 1; i <= n; i++) {
        print "kind K" i " relation r" i "(p: Person, x: K" i ")"
        print "condition c" i ": all p: Person | at most 1 x: K" i " | r" i "(p, x)"
        parameters = parameters ", old" i ", new" i ": K" i
        needs = needs "require r" i "(p, old" i ")\n"
        changes = changes "remove r" i "(p, old" i ") add r" i "(p, new" i ")\n"
      }
      print "operation correct(p: Person" parameters ") {\n" needs changes "}"
    }' > correct.rules
    tmp/main correct.rules

**Right answer.** `CLEAN`, within seconds. README.md says that "more kinds cost little at the default
limits, unless one relation or quantifier combines many of them", and here none combines more than
two. Its warnings about time don't mention parameters. With `_` in place of each `old` parameter,
the operation makes the same updates, and the check takes 0.01 s.

**What it did.** It printed nothing for 243 s, and then `CLEAN`. With 12 fields it takes 35 s, and
with 8 it takes 0.9 s.

It takes fewer parameters if there are more people. Add this to examples/registry.rules, and check it
with `--operation wed --people 10`:

    kind Surname
    relation surname(person: Person, name: Surname)
    condition one_surname: all p: Person | at most 1 n: Surname | surname(p, n)
    operation wed(a, b, witness1, witness2, official: Person,
        old_a, old_b, name: Surname, from_a, from_b, home: Address) {
      require a != b and adult(a) and adult(b) and not married(a, _) and not married(b, _)
      require not parent+(a, b) and not parent+(b, a) and not guardian(a, _) and not guardian(b, _)
      require alive(witness1) and alive(witness2) and alive(official)
      require surname(a, old_a) and surname(b, old_b) and resides(a, from_a) and resides(b, from_b)
      add married(a, b) add married(b, a)
      remove surname(a, old_a) remove surname(b, old_b) add surname(a, name) add surname(b, name)
      remove resides(a, from_a) remove resides(b, from_b) add resides(a, home) add resides(b, home)
    }

That took 73 s. The registry's six operations take 2 s together at that size, and a `wed` that makes
the same updates with only `a`, `b`, `name` and `home` as parameters takes 0.16 s.

### Bug 2 (minor): some letters with a combining accent can't be used in a name
**Input.** A name with `t` and U+0301, as Võro spells a soft t:

    printf 'relation kot\314\201(p: Person)
    condition c: no p: Person | kot\314\201(p)
    operation o(p: Person) { add kot\314\201(p) }\n' > accent.rules
    tmp/main accent.rules

**Right answer.** `BROKEN    o breaks c in a world of 1 person`, as it prints with `kos` in place of
`kot`. NOTES.md says that names may use any letters, whether a letter is one character or has a
combining accent.

**What it did.** It exited with 2: `accent.rules:1:13: this character has no meaning here`. It
refuses the name `नाम` in the same way.

### For the owner to decide
README.md or NOTES.md names each of these gaps, but they could hurt a user.

1. **`--skip` can hide a new fault that follows from the skipped one.** This is the open question in
   NOTES.md. With `--skip one_spouse`, both operations below are `CLEAN`. Yet `marry` can give someone
   a second spouse, and `divorce` then leaves half of that marriage on record. With `one_spouse` taken
   out of the file, as designers did before, the check prints `BROKEN    divorce breaks mutual`.

       relation married(a, b: Person)
       condition mutual: all a, b: Person | married(a, b) implies married(b, a)
       condition one_spouse: all p: Person | at most 1 s: Person | married(p, s)
       operation marry(a, b: Person) { add married(a, b) add married(b, a) }
       operation divorce(a, b: Person) { require married(a, b) remove married(a, _) remove married(b, _) }

2. **A person's record as one relation of seven columns takes five minutes at the default limits.**
   README.md warns of wide relations, but gives no figure, and it's a natural way to write a registry.
   This took 300 s and 560 MB. Without `sex` it takes 9 s, and with a relation for each field, under
   0.01 s.

       kind Code kind Name kind Date kind Address kind Sex
       relation record(person: Person, code: Code, given, family: Name, sex: Sex, born: Date, home: Address)
       condition one_record: all p: Person |
         at most 1 c: Code, g, f: Name, s: Sex, d: Date, h: Address | record(p, c, g, f, s, d, h)
       operation move(p: Person, to: Address) {
         remove record(p, _, _, _, _, _, _)
         add record(p, c, g, f, s, d, to) for c: Code, g, f: Name, s: Sex, d: Date
           where record(p, c, g, f, s, d, _)
       }

3. **A real population as `--people` gets no answer, even for a fault that takes one person.** Take a
   `move` that only adds `resides(p, a)`, against a limit of one address each. With `--people 1300000`
   it had printed nothing when I stopped it after a minute, at 690 MB. README.md says to add
   `--up-to`, but the program doesn't.
