# Reviews

## 2027-01-08, of 896ef3b
One bug, which is about time. I found no wrong answer, lost loan or panic.

### Bug: new books between requests make a script take minutes
README.md says that a script with 10,000 libraries, a million titles and 100,000 requests takes
about 4 seconds. This is one, in which each library has six neighbors, and a request follows every
tenth new book:

    awk 'BEGIN { n = 10000
      for (i = 0; i < n; i++) print "library L" i
      for (i = 0; i < n; i++) for (d = 1; d <= 3; d++) print "link L" i ", L" (i + d) % n
      for (j = 0; j < 1000000; j++) {
        print "add L" (j * 7919) % n ": Book " j
        if (j % 10 == 9) print "find L" (j * 7919 + 1) % n ": Book " j
      }
    }' > script
    tmp/main script > report

- **Right:** seconds. README.md sets no condition on the order of the lines, and catalogs that grow
  while readers ask are ordinary use. With the `find` lines moved to the end, it takes 4 seconds.
- **Seen:** 522 seconds, with nothing printed meanwhile. All 100,000 books are found.

A small network shows it too, if it's well linked. This takes 168 seconds. With the `find` lines
moved to the end it takes 0.2, and prints the same report byte for byte.

    awk 'BEGIN { n = 100
      for (i = 0; i < n; i++) print "library L" i
      for (i = 0; i < n; i++) for (j = 0; j < i; j++) print "link L" i ", L" j
      for (j = 0; j < 2000; j++) print "add L" j % n ": Book " j "\nfind L" (j + 1) % n ": Book " j
    }' > script

The 4 seconds are also missed, by less, if all 10,000 libraries are linked to one hub. With the
million titles added first, 100,000 requests between random libraries take 29 seconds.

### For the owner to decide
None of these is a bug, since NOTES.md or README.md allows it, but each could hurt a user. The
examples have libraries A, B and C, with A linked to both of the others.

1. **Should a borrow that gave up join a list?** B's "Emma" is out and C's is free. With `budget 1`,
   `borrow A: Emma` gives up and waits at B, and no line lets a reader leave a list. Trying again
   with a larger budget borrows C's copy, and A is later lent B's as well.
2. **Should a pass to the room that's first in line be refused?** A has B's only copy and C alone
   waits for it. `pass A, C: Emma` is refused "because a reader is waiting for it at B", so the van
   makes the trip that passes were meant to save. This is NOTES.md's first open question.
3. **Should a copy that can't be passed block one that could?** A borrows "Emma" from B and then
   from C, and B removes the title. A can now pass neither copy until it returns B's. Likewise, if A
   has both of B's two copies and B lowers `copies` to 1, neither can be passed. See NOTES.md's
   second open question.
4. **Should titles that look alike match?** A neighbor's book gives a plain "Out of leads" if it was
   added as `Howard’s End` and is asked for as `Howard's End`. So does one that was added with a
   doubled space, with an invisible U+200B, or as `Emma # new`, and `Işık` asked for as `IŞIK`.
5. **Should "Out of leads" be said when the holder didn't answer?** With `--loss 50 --seed 4`,
   `borrow A: Emma` ends that way though B's copy is free. Only "no answer" in the trail and
   "1 unanswered" show that asking again could help.
6. **Should a replacement for a lost book be free?** A has B's only copy. After `remove B: Emma` and
   `add B: Emma`, the new copy is "on loan" until A returns the old one.
7. **Should lines that end in just a carriage return be a mistake?** If such a script begins with a
   comment, all of it is skipped. It reports "0 requests" and exits with 0.

### What I tried
- 6,000 random scripts against a model of my own, written in Python. They had every kind of line, 2
  to 12 libraries, 1 to 8,192 bits and up to 80% loss, and made 14,129 passes and 12,619 refusals.
  Every trail, sentence and total agreed. With loss, the model took which visits went unanswered
  from the report. With no loss or pause, each find was also the nearest free copy.
- The 16 cases in examples.jsonl and ticket.jsonl, which all pass.
- Odd text: a byte-order mark, UTF-16, accents typed both ways, joiners, control characters, names
  with `#` or `>`, a 70 MB title, malformed lines, and counts and budgets at and past their limits.
- Files: empty, cut short, doubled, reached through a link, a folder, and a report fed back in.
- Size: rings, hubs, random and fully linked networks, a million removals, 500,000 titles borrowed
  and returned, `--loss 99`, and the largest filters on 2,000 links, which took 2.9 GB.
