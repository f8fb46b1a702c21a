# Notes

## Open questions about the spec
- **May a search go further than the hints see?** We say no. It stays within three hops of the
  reading room, so "out of leads" says nothing about a copy that's four hops away.
- **What is a visit?** We count each library that a search asks, whether or not it answers. The
  reading room's own catalog is free, and so are passing a message on and backing out of a lead.
- **Which visits are wasted?** We say those that aren't on the route to the holder, and so all of
  them if the book isn't found.
- **One holder, or all of them?** We stop at the first one that confirms.

## Rules that must always hold
1. I'm only told that a book is found after its holder has checked its real catalog for that title.
2. Removing one title never erases the hint for another.
3. A search never makes more visits than its budget, and never visits a library twice.
4. "Gave up" means that the budget is spent and a lead is left. "Out of leads" means that none is
   left, so a larger budget wouldn't have helped.
5. A search follows the nearest hint first. With up-to-date hints, enough budget and no lost
   messages, it finds the nearest copy within three hops of online libraries, however many false
   leads it meets.
6. Late, repeated or lost messages never leave a library with old hints once an exchange is over.
