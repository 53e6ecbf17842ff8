# Reviews

## 2027-01-08, at commit 2854841
I found no wrong verdict, wrong counterexample or panic. There are two lesser bugs: a check that
takes minutes, and a name that's refused.

### What I tried
- 3,000 new random files with promises against brute force, and again with each rule skipped in turn
  (10,544 checks). All 11,218 counterexamples replayed, had no row to spare, and had the right
  `(unchanged)` and `Empty before and after` notes.
- examples/drafts.rules cut short at every byte, and 8,000 copies of the examples with one token
  changed. A file given twice over, through a link or a pipe, in UTF-16, and the program's own output
  as its input. A full or closed output.
- Odd, repeated and out-of-range options, `before` and `promise` as names of relations and variables,
  names in other scripts, the largest count, and nesting near the limit.
- The time for wide relations, many parameters, quotas, chains, and a code for each person.

### Bug 1: an operation with many parameters takes minutes, even at the default limits
**Input.** A correction form, with the old and the new value of each of a person's 14 fields:

    awk -v n=14 'BEGIN {
      for (i = 1; i <= n; i++) {
        print "kind K" i " relation r" i "(p: Person, x: K" i ")"
        print "condition c" i ": all p: Person | at most 1 x: K" i " | r" i "(p, x)"
        parameters = parameters ", old" i ", new" i ": K" i
        needs = needs "require r" i "(p, old" i ")\n"
        changes = changes "remove r" i "(p, old" i ") add r" i "(p, new" i ")\n"
      }
      print "operation correct(p: Person" parameters ") {\n" needs changes "}"
    }' > correct.rules
    tmp/main correct.rules

**Right answer.** `CLEAN`, within seconds. README.md says that "more kinds cost little at the default
limits, unless one relation or quantifier combines many of them", and here none combines more than
two. Its warnings about time don't mention parameters. With `_` in place of each `old` parameter,
the operation makes the same updates, and the check takes 0.01 s.

**What it did.** It printed nothing for 243 s, and then `CLEAN`. With 12 fields it takes 35 s, and
with 8 it takes 0.9 s.

It takes fewer parameters if there are more people. Add this to examples/registry.rules, and check it
with `--operation wed --people 10`:

    kind Surname
    relation surname(person: Person, name: Surname)
    condition one_surname: all p: Person | at most 1 n: Surname | surname(p, n)
    operation wed(a, b, witness1, witness2, official: Person,
        old_a, old_b, name: Surname, from_a, from_b, home: Address) {
      require a != b and adult(a) and adult(b) and not married(a, _) and not married(b, _)
      require not parent+(a, b) and not parent+(b, a) and not guardian(a, _) and not guardian(b, _)
      require alive(witness1) and alive(witness2) and alive(official)
      require surname(a, old_a) and surname(b, old_b) and resides(a, from_a) and resides(b, from_b)
      add married(a, b) add married(b, a)
      remove surname(a, old_a) remove surname(b, old_b) add surname(a, name) add surname(b, name)
      remove resides(a, from_a) remove resides(b, from_b) add resides(a, home) add resides(b, home)
    }

That took 73 s. The registry's six operations take 2 s together at that size, and a `wed` that makes
the same updates with only `a`, `b`, `name` and `home` as parameters takes 0.16 s.

### Bug 2 (minor): some letters with a combining accent can't be used in a name
**Input.** A name with `t` and U+0301, as Võro spells a soft t:

    printf 'relation kot\314\201(p: Person)
    condition c: no p: Person | kot\314\201(p)
    operation o(p: Person) { add kot\314\201(p) }\n' > accent.rules
    tmp/main accent.rules

**Right answer.** `BROKEN    o breaks c in a world of 1 person`, as it prints with `kos` in place of
`kot`. NOTES.md says that names may use any letters, whether a letter is one character or has a
combining accent.

**What it did.** It exited with 2: `accent.rules:1:13: this character has no meaning here`. It
refuses the name `नाम` in the same way.

### For the owner to decide
README.md or NOTES.md names each of these gaps, but they could hurt a user.

1. **`--skip` can hide a new fault that follows from the skipped one.** This is the open question in
   NOTES.md. With `--skip one_spouse`, both operations below are `CLEAN`. Yet `marry` can give someone
   a second spouse, and `divorce` then leaves half of that marriage on record. With `one_spouse` taken
   out of the file, as designers did before, the check prints `BROKEN    divorce breaks mutual`.

       relation married(a, b: Person)
       condition mutual: all a, b: Person | married(a, b) implies married(b, a)
       condition one_spouse: all p: Person | at most 1 s: Person | married(p, s)
       operation marry(a, b: Person) { add married(a, b) add married(b, a) }
       operation divorce(a, b: Person) { require married(a, b) remove married(a, _) remove married(b, _) }

2. **A person's record as one relation of seven columns takes five minutes at the default limits.**
   README.md warns of wide relations, but gives no figure, and it's a natural way to write a registry.
   This took 300 s and 560 MB. Without `sex` it takes 9 s, and with a relation for each field, under
   0.01 s.

       kind Code kind Name kind Date kind Address kind Sex
       relation record(person: Person, code: Code, given, family: Name, sex: Sex, born: Date, home: Address)
       condition one_record: all p: Person |
         at most 1 c: Code, g, f: Name, s: Sex, d: Date, h: Address | record(p, c, g, f, s, d, h)
       operation move(p: Person, to: Address) {
         remove record(p, _, _, _, _, _, _)
         add record(p, c, g, f, s, d, to) for c: Code, g, f: Name, s: Sex, d: Date
           where record(p, c, g, f, s, d, _)
       }

3. **A real population as `--people` gets no answer, even for a fault that takes one person.** Take a
   `move` that only adds `resides(p, a)`, against a limit of one address each. With `--people 1300000`
   it had printed nothing when I stopped it after a minute, at 690 MB. README.md says to add
   `--up-to`, but the program doesn't.

## 2027-01-08, a second review, at commit 5eb8850
The code is as it was for the review above, so its two bugs are still open. I found no wrong verdict,
wrong counterexample or panic either. There are two more bugs: a small check that gives no answer in
nine minutes, and mistakes reported out of order.

### What I tried
- 6,000 random files with four kinds, chains over any of them, and limits from 0 to 5 that differ by
  kind. In a separate evaluator, all 5,892 counterexamples replayed from their tables, had no row to
  spare, and had a right `Fails for` line where one was due. I didn't check clean results by brute force.
- The time for a cap on a whole relation, ordered dates, stays that mustn't overlap, a tree of
  districts, second cousins, merging two people, and one operation that touches 1,000 conditions
  (51 s). Up to four checks ran at once, on four cores.
- Files with two mistakes, a NUL, a form feed, a no-break space or Latin-1 text. Wide letters in tables,
  kinds that end in a digit, odd file names, and a folder as the file.
- SIGINT, SIGTERM and SIGHUP during a search. Finished reports were kept, and none exited with 0.

### Bug 3: removing one row under a cap on the total takes over nine minutes, at the default limits
**Input.**

    cat > cap.rules <<'RULES'
    kind Right kind Purpose
    relation may(holder, subject: Person, right: Right, why: Purpose)
    condition cap: at most 10 h, s: Person, r: Right, w: Purpose | may(h, s, r, w)
    operation revoke(h, s: Person, r: Right, w: Purpose) { remove may(h, s, r, w) }
    RULES
    tmp/main cap.rules

**Right answer.** `CLEAN`, within seconds, since removing a row can't raise a count of rows. README.md
warns of a quantifier that combines many kinds, but this relation has only 256 possible rows. With
`no h, s: Person, r: Right, w: Purpose | may(h, s, r, w) and may(s, h, r, w)` as the condition, the
check takes 0.01 s.

**What it did.** It had printed nothing when I stopped it after 570 s, and likewise with a cap of 100.
With a cap of 5, it prints `CLEAN` after 20 s.

It also happens with two columns and no other kind. This takes 10 s with `--people 8`, and had printed
nothing after 570 s with `--people 10`:

    relation guardian(g, w: Person)
    condition cap: at most 50 g, w: Person | guardian(g, w)
    operation release(g, w: Person) { remove guardian(g, w) }

### Bug 4 (minor): the mistake that's reported isn't always the first
**Input.** A misspelled kind on line 1, and a stray `;` on line 3:

    printf 'relation r(p: Persn)
    condition c: no p: Person | r(p)
    operation o(p: Person) { add r(p); }\n' > two.rules
    tmp/main two.rules

**Right answer.** ``two.rules:1:15: no kind `Persn` is declared above``, as it prints without the `;`.
NOTES.md says that the first mistake in a file is the one that's reported.

**What it did.** It exited with 2: `two.rules:3:34: this character has no meaning here`. In the same
way, for `add r(q) for x: Persn`, it reports the unknown kind, and not the unknown `q` ahead of it.

### For the owner to decide
Each of these follows from what README.md or NOTES.md says, but could hurt a user.

4. **A clean result can name far more people than any valid world has.** The file below is `BROKEN`
   at the default limits, with 4 people. README.md advises an `--up-to` for a large population, and
   `--people 30 --up-to Code=3` exits with 0: `CLEAN     appoint keeps all 3 conditions in every world
   of up to 30 people and 3 Code records`. That's true, but no world of more than 3 people is valid,
   and nothing says so. It reads as the stronger check, and is the weaker one.

       kind Code
       relation code(p: Person, c: Code)
       relation guardian(g, w: Person)
       condition one_code: all p: Person | exactly 1 c: Code | code(p, c)
       condition own_code: all c: Code | at most 1 p: Person | code(p, c)
       condition three_wards: all g: Person | at most 3 w: Person | guardian(g, w)
       operation appoint(g, w: Person) { add guardian(g, w) }

5. **With birth dates, 8 people are out of reach.** README.md warns that time can grow exponentially,
   but its slowest example takes a minute at 12 people. This adds one row, and people may share a date.
   It took 2 s at 6 people and 84 s at 7, and had printed nothing after 570 s at 8.

       kind Date
       relation earlier(a, b: Date)
       relation born(p: Person, d: Date)
       relation parent(p, c: Person)
       condition order: no d: Date | earlier+(d, d)
       condition one_birth: all p: Person | exactly 1 d: Date | born(p, d)
       condition parents_older: all p, c: Person, d, e: Date |
         parent(p, c) and born(p, d) and born(c, e) implies earlier(d, e)
       condition no_cycle: no p: Person | parent+(p, p)
       operation adopt(p, c: Person) {
         require some d, e: Date | born(p, d) and born(c, e) and earlier(d, e)
         add parent(p, c)
       }

6. **One slow condition holds back the same operation's other faults.** A report only comes once its
   operation is finished, so whoever gives up on a search sees none of them. Add the line below to
   bug 3's second file. At the default limits it's `BROKEN` with 1 person, in 0.01 s. With
   `--people 10`, it had printed nothing after two minutes.

       promise stays_guarded: all w: Person | before guardian(_, w) implies guardian(_, w)
