#!/bin/sh
# Runs large networks through the built program, $PROGRAM. It runs in an empty folder.
set -eu

# In a ring of 2,000 libraries with 100 titles each, every library asks for a book that's three
# hops away, and for one that's four.
awk 'BEGIN {
  n = 2000
  for (i = 0; i < n; i++) print "library L" i
  for (i = 0; i < n; i++) print "link L" i ", L" (i + 1) % n
  for (i = 0; i < n; i++) for (k = 0; k < 100; k++) print "add L" i ": Book " i "-" k
  for (i = 0; i < n; i++) for (d = 3; d <= 4; d++) print "find L" i ": Book " (i + d) % n "-7"
}' | "$PROGRAM" --bits 512 > out
grep -qxF '4,000 requests: 2,000 found, 0 gave up, 2,000 out of leads.' out

# The most leads that a search can meet: 150 libraries that are all neighbors, with full hints.
awk 'BEGIN {
  n = 150
  for (i = 0; i < n; i++) print "library L" i "\nadd L" i ": Kim"
  for (i = 0; i < n; i++) for (j = 0; j < i; j++) print "link L" i ", L" j
  for (i = 0; i < 10; i++) print "find L" i ": Emma"
}' | "$PROGRAM" --bits 1 --budget 149 > out
grep -qxF '10 requests: 0 found, 0 gave up, 10 out of leads.' out
grep -qxF '1,490 visits, 1,490 wasted.' out

# A long search stops at just its budget. The hub has 600 false leads.
awk 'BEGIN {
  print "library Hub"
  for (i = 0; i < 600; i++) print "library L" i "\nlink Hub, L" i "\nadd L" i ": Kim"
  print "budget 599\nfind Hub: Emma\nbudget 600\nfind Hub: Emma"
}' | "$PROGRAM" --bits 1 > out
grep -qF 'Gave up: the budget is spent, with a lead still untried. 599 visits, 599 wasted.' out
grep -qF 'Out of leads. 600 visits, 600 wasted.' out

# A county library passes each of 600 new books on to its 2,000 branches. That takes about one of
# the 15 seconds that it's allowed, and 40 if the work grows with the square of the branches.
awk 'BEGIN {
  print "library County"
  for (i = 0; i < 2000; i++) print "library L" i "\nlink County, L" i "\nadd L" i ": Kim"
  for (i = 0; i < 600; i++) print "add L" i ": Book " i "\nfind L" (i + 1) ": Book " i
}' | (ulimit -t 15; "$PROGRAM") > out
grep -qxF '600 requests: 600 found, 0 gave up, 0 out of leads.' out

# Prints a ring of $1 libraries, each linked to the next three, that take turns to add $2 titles.
# Every tenth is asked for at once, by the library that's $3 places on.
growing_ring() {
  awk -v n="$1" -v titles="$2" -v away="$3" 'BEGIN {
    for (i = 0; i < n; i++) print "library L" i
    for (i = 0; i < n; i++) for (d = 1; d <= 3; d++) print "link L" i ", L" (i + d) % n
    for (j = 0; j < titles; j++) {
      print "add L" (j * 7919) % n ": Book " j
      if (j % 10 == 9) print "find L" (j * 7919 + away) % n ": Book " j
    }
  }'
}

# Catalogs grow while readers ask: in a small ring with large filters, in a large ring, and among
# 100 libraries that are all neighbors. Each takes minutes if every request waits for all hints.
growing_ring 40 120000 1 | (ulimit -t 15; "$PROGRAM" --bits 262144) > out
grep -qxF '12,000 requests: 12,000 found, 0 gave up, 0 out of leads.' out

growing_ring 10000 1000000 1 | (ulimit -t 40; "$PROGRAM") > out
grep -qxF '100,000 requests: 100,000 found, 0 gave up, 0 out of leads.' out

awk 'BEGIN {
  n = 100
  for (i = 0; i < n; i++) print "library L" i
  for (i = 0; i < n; i++) for (j = 0; j < i; j++) print "link L" i ", L" j
  for (j = 0; j < 2000; j++) print "add L" j % n ": Book " j "\nfind L" (j + 1) % n ": Book " j
}' | (ulimit -t 15; "$PROGRAM") > out
grep -qxF '2,000 requests: 2,000 found, 0 gave up, 0 out of leads.' out

# A book that's three hops away needs every layer, but still only around the library that asks.
growing_ring 10000 200000 8 | (ulimit -t 30; "$PROGRAM") > out
grep -qxF '20,000 requests: 20,000 found, 0 gave up, 0 out of leads.' out

# The county library gets a second copy of each of its 100,000 titles, just before a branch borrows
# it. That takes about one of the 15 seconds that it's allowed.
awk 'BEGIN {
  n = 2000
  print "library County"
  for (i = 0; i < n; i++) print "library L" i "\nlink County, L" i "\nadd L" i ": Local " i
  for (j = 0; j < 100000; j++) print "add County: Book " j
  for (j = 0; j < 100000; j++) print "copies County, 2: Book " j "\nborrow L" j % n ": Book " j
}' | (ulimit -t 15; "$PROGRAM") > out
grep -qxF 'Loans: 100,000 made, 0 returned, 0 waiting.' out

# 200,000 readers wait for one copy. Half are served by returns, and all but 1,000 of the rest by
# new copies. That takes about one of the 15 seconds that it's allowed.
awk 'BEGIN {
  print "library A\nlibrary B\nlink A, B\nadd B: Emma"
  for (i = 0; i <= 200000; i++) print "borrow A: Emma"
  for (i = 0; i < 100000; i++) print "return A: Emma"
  print "copies B, 99001: Emma\ncopies B, 1: Emma"
  for (i = 0; i < 99000; i++) print "return A: Emma"
}' | (ulimit -t 15; "$PROGRAM") > out
grep -qxF '  Waiting at B, number 200,000 in line.' out
grep -qxF 'Loans: 199,001 made, 199,000 returned, 1,000 waiting.' out

# 200,000 copies are each passed on twice and returned. In between, a wait stops 100,000 passes.
# That takes about one of the 15 seconds that it's allowed.
awk 'BEGIN {
  print "library A\nlibrary B\nlibrary C\ncopies A, 200000: Emma"
  for (i = 0; i < 200000; i++) print "borrow A: Emma"
  for (i = 0; i < 200000; i++) print "pass A, B: Emma"
  for (i = 0; i < 200000; i++) print "pass B, C: Emma"
  print "borrow A: Emma"
  for (i = 0; i < 100000; i++) print "pass C, B: Emma"
  for (i = 0; i < 200000; i++) print "return C: Emma"
}' | (ulimit -t 15; "$PROGRAM") > out
test "$(grep -cF 'because a reader is waiting for it at A.' out)" = 100000
test "$(grep -cxF 'C returns "Emma" to A.' out)" = 200000
grep -qxF 'Loans: 600,001 made, 600,000 returned, 0 waiting.' out

# The largest values that the options allow.
printf 'library A\nlibrary B\nlink A, B\nadd B: Emma\nfind A: Emma\n' |
  "$PROGRAM" --bits 1048576 --hashes 32 --budget 72057594037927936 > out
grep -qF 'Found at B, 1 hop away.' out
