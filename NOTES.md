# Notes

## Open questions about the spec
- **May a search go further than the hints see?** We say no. It stays within three hops of the
  reading room, so "out of leads" says nothing about a copy that's four hops away.
- **What is a visit?** We count each library that a search asks, whether or not it answers. The
  reading room's own catalog is free, and so are passing a message on and backing out of a lead.
- **Which visits are wasted?** We say those that aren't on the route to the holder, and so all of
  them if the book isn't found.
- **One holder, or all of them?** We stop at the first one that confirms.
- **How far away is a holder?** We give the length of the route that the search took. If hints are
  out of date, that can be "2 hops away" for a neighbor. The alternative is to give the shortest way
  among the leads that the search saw, which wouldn't match its trail.
- **When are two titles the same?** We ignore case, spaces at either end, and how an accent was
  typed. A doubled or no-break space inside a title counts, and case follows Unicode's default
  rules, so Turkish "IŞIK" isn't "Işık". The alternative is looser matching, which could merge two
  books.

## Rules that must always hold
1. I'm only told that a book is found after its holder has checked its real catalog for that title.
2. Removing one title never erases the hint for another.
3. A search never makes more visits than its budget, and never visits a library twice.
4. "Gave up" means that the budget is spent and a lead is left. "Out of leads" means that none is
   left, so a larger budget wouldn't have helped.
5. A search follows the nearest hint first. With up-to-date hints, enough budget and no lost
   messages, it finds the nearest copy within three hops of online libraries, however many false
   leads it meets.
6. Late, repeated or lost messages never leave a library with old hints once an exchange is over.

## Other rules
- "Nearest" is counted from the reading room: the hops so far plus the hops that the hint promises.
  In a tie, the link that was declared first wins.
- A question is sent three times before its library counts as not answering, and that's one visit.
  A search can't tell an offline library from lost messages, and doesn't route through either.
- Hints are sent until they arrive, so `--loss` affects searches but leaves no hint out of date.
- Which of a search's messages are lost depends on `--seed` and the searches before it, and not on
  how many hints were sent.
- A catalog has titles and not copies. Adding a title twice changes nothing, and one `remove` takes
  it away. Removing a title that isn't held is a mistake in the script.
- Repeating a `link`, `offline`, `online`, `pause hints` or `resume hints` changes nothing.
- Library names have to be spelled as they were declared, in the same case.
- An offline library's catalog can still change. A request there is reported as not searched.
- A `#` later in a line is part of its name or title. So is a carriage return with no line feed.
- A script with a mistake prints no report, only the first mistake and its line.
- Control characters and direction marks in names and titles are printed as U+FFFD in the report,
  and escaped in a mistake's message.
