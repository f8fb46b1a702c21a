# Reviews

## 2027-01-08, of 896ef3b
One bug, which is about time. I found no wrong answer, lost loan or panic.

### Bug: new books between requests make a script take minutes
README.md says that a script with 10,000 libraries, a million titles and 100,000 requests takes
about 4 seconds. This is one, in which each library has six neighbors, and a request follows every
tenth new book:

    awk 'BEGIN { n = 10000
      for (i = 0; i < n; i++) print "library L" i
      for (i = 0; i < n; i++) for (d = 1; d <= 3; d++) print "link L" i ", L" (i + d) % n
      for (j = 0; j < 1000000; j++) {
        print "add L" (j * 7919) % n ": Book " j
        if (j % 10 == 9) print "find L" (j * 7919 + 1) % n ": Book " j
      }
    }' > script
    tmp/main script > report

- **Right:** seconds. README.md sets no condition on the order of the lines, and catalogs that grow
  while readers ask are ordinary use. With the `find` lines moved to the end, it takes 4 seconds.
- **Seen:** 522 seconds, with nothing printed meanwhile. All 100,000 books are found.

A small network shows it too, if it's well linked. This takes 168 seconds. With the `find` lines
moved to the end it takes 0.2, and prints the same report byte for byte.

    awk 'BEGIN { n = 100
      for (i = 0; i < n; i++) print "library L" i
      for (i = 0; i < n; i++) for (j = 0; j < i; j++) print "link L" i ", L" j
      for (j = 0; j < 2000; j++) print "add L" j % n ": Book " j "\nfind L" (j + 1) % n ": Book " j
    }' > script

The 4 seconds are also missed, by less, if all 10,000 libraries are linked to one hub. With the
million titles added first, 100,000 requests between random libraries take 29 seconds.

### For the owner to decide
None of these is a bug, since NOTES.md or README.md allows it, but each could hurt a user. The
examples have libraries A, B and C, with A linked to both of the others.

1. **Should a borrow that gave up join a list?** B's "Emma" is out and C's is free. With `budget 1`,
   `borrow A: Emma` gives up and waits at B, and no line lets a reader leave a list. Trying again
   with a larger budget borrows C's copy, and A is later lent B's as well.
2. **Should a pass to the room that's first in line be refused?** A has B's only copy and C alone
   waits for it. `pass A, C: Emma` is refused "because a reader is waiting for it at B", so the van
   makes the trip that passes were meant to save. This is NOTES.md's first open question.
3. **Should a copy that can't be passed block one that could?** A borrows "Emma" from B and then
   from C, and B removes the title. A can now pass neither copy until it returns B's. Likewise, if A
   has both of B's two copies and B lowers `copies` to 1, neither can be passed. See NOTES.md's
   second open question.
4. **Should titles that look alike match?** A neighbor's book gives a plain "Out of leads" if it was
   added as `Howard’s End` and is asked for as `Howard's End`. So does one that was added with a
   doubled space, with an invisible U+200B, or as `Emma # new`, and `Işık` asked for as `IŞIK`.
5. **Should "Out of leads" be said when the holder didn't answer?** With `--loss 50 --seed 4`,
   `borrow A: Emma` ends that way though B's copy is free. Only "no answer" in the trail and
   "1 unanswered" show that asking again could help.
6. **Should a replacement for a lost book be free?** A has B's only copy. After `remove B: Emma` and
   `add B: Emma`, the new copy is "on loan" until A returns the old one.
7. **Should lines that end in just a carriage return be a mistake?** If such a script begins with a
   comment, all of it is skipped. It reports "0 requests" and exits with 0.

### What I tried
- 6,000 random scripts against a model of my own, written in Python. They had every kind of line, 2
  to 12 libraries, 1 to 8,192 bits and up to 80% loss, and made 14,129 passes and 12,619 refusals.
  Every trail, sentence and total agreed. With loss, the model took which visits went unanswered
  from the report. With no loss or pause, each find was also the nearest free copy.
- The 16 cases in examples.jsonl and ticket.jsonl, which all pass.
- Odd text: a byte-order mark, UTF-16, accents typed both ways, joiners, control characters, names
  with `#` or `>`, a 70 MB title, malformed lines, and counts and budgets at and past their limits.
- Files: empty, cut short, doubled, reached through a link, a folder, and a report fed back in.
- Size: rings, hubs, random and fully linked networks, a million removals, 500,000 titles borrowed
  and returned, `--loss 99`, and the largest filters on 2,000 links, which took 2.9 GB.

## 2027-01-08, of e5adc78
A second review of the same code, which looked where the first didn't. One more bug, again about
time. I found no wrong answer, lost loan or panic. The first review's bug is still open.

### Bug: `copies` lines between requests take minutes, though they change no hint
A county library with 2,000 branches has all its titles before the first request. It then gets a
second copy of each, just before a branch borrows it:

    awk 'BEGIN { n = 2000
      print "library County"
      for (i = 0; i < n; i++) print "library L" i "\nlink County, L" i "\nadd L" i ": Local " i
      for (j = 0; j < 100000; j++) print "add County: Book " j
      for (j = 0; j < 100000; j++) print "copies County, 2: Book " j "\nborrow L" j % n ": Book " j
    }' > script
    tmp/main script > report

- **Right:** seconds. It's within the sizes for which README.md says about 4, and unlike the first
  review's scripts, it has no new hint to spread once the requests begin. With the `borrow` lines
  moved to the end, or `pause hints` before the first `copies`, it takes under a second and prints
  the same report byte for byte.
- **Seen:** 158 seconds. With `copies County, 1`, which changes nothing at all, it takes 139.

README.md's figures are missed in these cases too, which I don't count as bugs:

| Script | Seen |
|-|-|
| "A million loans and a million waits" on the first review's ring, with each of a million titles asked for by two of its holder's neighbors | 36 s and 2.7 GB, for a report of 880 MB. The stated 4 s and 600 MB fit two libraries and one title. |
| That ring with `--loss 99`, a million titles first and then 100,000 requests | 215 s, against 18 s with `--loss 95` and 4 s with none. |
| The same with `--hashes 32` and no loss | 10 s and 1.8 GB. README.md only warns of the memory for `--bits`. |
| 10,000 branches that each link to a hub and at once ask it for a book | 30 s, against 0.1 s for the same report with the requests at the end. |

### For the owner to decide
None of these is a bug, but each could hurt a user. As above, A is linked to B and then to C.

1. **Should "Out of leads" say that an offline library held hints back?** After `offline A` and
   `add B: Emma`, `find C: Emma` prints just "Out of leads. 0 visits, 0 wasted." B is online, two
   hops off, with a free copy. README.md says that a copy may be "behind a library that didn't
   answer", but A is never asked, so nothing in the report shows that trying later would help.
2. **Should a reader wait at one library while another's copies are free?** B has one "Emma" and C
   has five, all out. Five readers at A visit both, and all join B's list. C's five copies come back
   and sit free, and a sixth reader at A gets one at once, while the first five still wait.
3. **Should different words be one title?** The first review has the reverse. After `add B: Masse`,
   `borrow A: Maße` prints "Borrowed from B", though one is German for mass and the other for
   measurements. If B adds both and removes "Masse", "Maße" and its hint go too, without a word.
4. **Should names be compared as titles are?** Declare `library Zoë` with the accent typed as its
   own character, and use it with the accent built in. The script is refused with `there's no
   library called "Zoë" above this line`, though the two look the same.
5. **Is the default `--bits` enough for a real village library?** In a ring of 50 libraries with six
   neighbors and 5,000 titles each, 793 of 1,000 searches for a book three hops away give up. With
   `--bits 1048576`, all find it. The last line says "100.0%", but each outcome blames the budget.

### What I tried
- NOTES.md's rule 9, against builds of 7e11314 (before loans) and de2e9ba (before passes). Each
  printed the same bytes as today's on 1,000 random scripts of the lines that it knows. They had 2
  to 40 libraries, up to 70% loss, seeds from the whole range, and 1, 3 or 32 hashes.
- 1,000 more with passes, each then wound down by removing every title and returning every loan.
  Made equaled returned, nobody was left waiting, and every hint was back to 0.0%.
- Options: negative and extreme seeds, malformed and repeated ones, and ones after the file.
- A full disk, closed input and output, a pipe as the file, a file name that isn't UTF-8, and a
  byte-order mark in the middle of a script, which is refused with its line.
- Size: a library going offline and online around each of 100,000 requests (3 s), one search of
  10,000 visits (1 s), and 2,000 borrows of a title that 2,000 branches hold (27 s, 2 million visits).
