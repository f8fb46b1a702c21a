# Notes

## Open questions about the spec
None.

## Rules that must always hold
1. A book is only reported found after its holder has checked its real catalog for that title.
2. A search never makes more visits than its budget, and never visits a library twice.
3. "Gave up" means that the budget is spent and a lead is left. "Out of leads" means that none is
   left, so a larger budget wouldn't have helped.
4. A search follows the nearest hint first. With up-to-date hints, enough budget and no lost
   messages, it finds the nearest free copy within three hops of online libraries, however many
   false leads it meets.
5. Removing one title never erases the hint for another.
6. A library learns of others' books only from its neighbors' messages.
7. A report is the same as if hints had been exchanged after every line, and late, repeated or lost
   messages never leave a library with old hints once an exchange is over.
8. A library only lends a free copy. A pass is a new loan, so none is made while the lender has more
   copies out than it owns.
9. The copies that a library has out are exactly the unreturned loans that the report shows, however
   messages are lost, late or repeated. A passed copy is still its lender's, and is returned there.
10. No copy sits free while someone waits for it at that library, and nobody goes ahead of its
    waiting list. Nor does a pass, even to the room that's first on the list.
11. Spellings of one title share their copies, loans, waiting list and hints.

## Other rules
### Searches
- Passing a message on and backing out of a lead cost no visit.
- A holder's distance is the length of the route that the search took. If hints are out of date,
  that can be "2 hops away" for a neighbor.
- Of two leads that are equally near, the one whose link was declared first wins.
- A question is sent three times before its library counts as not answering, and that's one visit.
  A search can't tell an offline library from lost messages, and doesn't route through either.
- Which of a search's messages are lost depends on `--seed` and the searches before it, and not on
  how many hints were sent.
- An offline library's catalog can still change. A request there is reported as not searched.

### Copies and loans
- `add` leaves a held title alone. Removing a title that isn't held is a mistake in the script, even
  if copies of it are still out.
- Lowering `copies` ends no loan. Free copies are those owned less those out, and never below zero.
- Loans change no hint, and a borrowed book doesn't join the borrower's catalog.
- A copy is only taken, or a list joined, once the search is over, so a visit with no answer takes
  nothing.
- The van costs no visit, and arrives once, before the next line of the script.
- Each `borrow` is another reader, so a room may have several loans and waits for one title.
- A loan is dated from when its copy was lent, so one from a waiting list isn't dated from its
  `borrow`, and one from a pass is dated from the pass.
- `return` with no loan isn't a mistake, and doesn't end a wait.
- A pass ends no wait of the room that gets the copy.
- A pass that's refused isn't a mistake, and a later loan from another lender isn't tried instead.
  If both reasons apply, the waiting list is the one that's given.
- A `borrow` that wasn't searched still brings the total of loans.

### Scripts and their text
- A count of copies is plain digits, with no sign or commas.
- A `#` later in a line is part of its name or title.
- White space in a title is whatever Unicode calls so. Other invisible characters than U+200B count,
  such as a joiner or a soft hyphen.
- Two names are the same just if Unicode calls them canonically equivalent, so the angstrom sign is
  the letter that it looks like. A mistake spells a name as it was declared, except that a second
  declaration is quoted from its own line.
- A script with a mistake prints no report, only the first mistake and its line.
- Control characters and direction marks in names and titles are printed as U+FFFD in the report,
  and escaped in a mistake's message.
