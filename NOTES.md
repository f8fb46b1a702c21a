# Notes

## Open questions about the spec
None.

## Rules that must always hold
1. I'm only told that a book is found after its holder has checked its real catalog for that title.
2. Removing one title never erases the hint for another.
3. A search never makes more visits than its budget, and never visits a library twice.
4. "Gave up" means that the budget is spent and a lead is left. "Out of leads" means that none is
   left, so a larger budget wouldn't have helped.
5. A search follows the nearest hint first. With up-to-date hints, enough budget and no lost
   messages, it finds the nearest free copy within three hops of online libraries, however many
   false leads it meets.
6. Late, repeated or lost messages never leave a library with old hints once an exchange is over.
7. A library only lends a free copy, and the copies that it has out are exactly the unreturned loans
   that the report shows, however messages are lost, late or repeated.
8. No copy sits free while someone waits for it at that library, and nobody jumps the line.
9. A script with no `copies`, `borrow` or `return` prints the report that it did before there were
   loans. One with no `pass` prints the report that it did before there were passes. The exceptions
   are scripts that depend on a title's plain spelling, a name's accents or a lone carriage return.
10. A passed copy still belongs to its lender, and goes back there when it's returned.
11. A pass never goes ahead of the lender's list, even to the room that's first in line.
12. A withdrawn copy isn't passed on: no pass is made while its lender has more out than it owns.
13. Spellings of one title share their copies, loans, waiting list and hints.
14. A library learns of others' books only from its neighbors' messages.
15. A report is the same as if hints had spread after every line, with or without lost messages.

## Other rules
- A search stays within three hops of the reading room, so "out of leads" says nothing about a copy
  that's four hops away.
- A visit is a library that a search asks, whether or not it answers. The reading room's own catalog
  is free, and so are passing a message on and backing out of a lead.
- A visit is wasted unless it's on the route to the holder, so all are if the book isn't found.
- A search stops at the first holder that confirms a free copy.
- A holder's distance is the length of the route that the search took. If hints are out of date,
  that can be "2 hops away" for a neighbor.
- White space in a title is whatever Unicode calls so. Other invisible characters than U+200B count,
  such as a joiner or a soft hyphen, and so do other quotes than the four that README.md gives.
- "Nearest" is counted from the reading room: the hops so far plus the hops that the hint promises.
  In a tie, the link that was declared first wins.
- A question is sent three times before its library counts as not answering, and that's one visit.
  A search can't tell an offline library from lost messages, and doesn't route through either.
- Hints are sent until they arrive, so `--loss` affects searches but leaves no hint out of date.
- Which of a search's messages are lost depends on `--seed` and the searches before it, and not on
  how many hints were sent.
- `add` gives a new title one copy, and leaves a held title alone. `remove` takes away all copies.
  Removing a title that isn't held is a mistake in the script, even if copies of it are still out.
- Loans outlast `copies` and `remove`, and count against copies that are added later. Free copies
  are those owned less those out, and never below zero.
- Loans change no hint, and a borrowed book doesn't join the borrower's catalog.
- A `borrow` makes just the search that `find` would. Only then is a copy taken or a list joined, so
  a visit with no answer takes nothing.
- All else that loans need goes by van, which arrives once, before the next line of the script. It
  costs no visit, and `--loss`, offline libraries and paused hints don't affect it.
- Each `borrow` is another reader, so a room may have several loans and waits for one title. A wait
  stays at its library until it's served or canceled, even if a copy comes free elsewhere.
- A loan is dated from when its copy was lent, so one from a waiting list isn't dated from its
  `borrow`, and one from a pass is dated from the pass.
- A pass is for a new reader, so it ends no wait of the room that gets the copy.
- Only the oldest loan can be passed. If it's refused, a later loan from another lender isn't tried.
- A pass that's refused changes nothing, and isn't a mistake. If both reasons apply, the waiting
  list is the one that's given.
- `return` with no loan isn't a mistake, and doesn't end a wait.
- A sentence about a loan spells the title as the line that caused it does.
- The totals have a line for loans if the script has a `borrow`, even one that wasn't searched.
- A count of copies is plain digits, with no sign or commas.
- Repeating a `link`, `offline`, `online`, `pause hints` or `resume hints` changes nothing.
- Two names are the same just if Unicode calls them canonically equivalent, so the angstrom sign is
  the letter that it looks like. A mistake spells a name as it was declared, except that a second
  declaration is quoted from its own line.
- An offline library's catalog can still change. A request there is reported as not searched.
- A `#` later in a line is part of its name or title.
- A script with a mistake prints no report, only the first mistake and its line.
- Control characters and direction marks in names and titles are printed as U+FFFD in the report,
  and escaped in a mistake's message.
