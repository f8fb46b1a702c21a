# Which Reading Room Has It

Simulates village libraries that find books for each other without sharing their catalogs. Each
gives its neighbors three Bloom filters, for the titles that may be one, two and three hops away. A
search follows the nearest hint, and backs out when it's false or a library doesn't answer. The
books that are found can be borrowed, and readers wait in line for those that are out.

    stet build
    tmp/main --bits 64 examples/valley.txt

That prints [examples/valley.out](examples/valley.out), which has trails like this one:

    Ashford asks for "Emma"
      1  Ashford > Brill               hinted at 2 hops  no answer  wasted
         back to Ashford
      2  Ashford > Cray                hinted at 3 hops  not here
      3  Ashford > Cray > Dent         hinted at 3 hops  not here
      4  Ashford > Cray > Dent > Eype  hinted at 3 hops  has it
      Found at Eype, 3 hops away. 4 visits, 1 wasted (1 unanswered).

Try `--bits 4` for false leads, or `--loss 30` for a bad line.

## Scripts
A script comes from a file or standard input, and runs from top to bottom. Hints spread after each
line. A line that starts with `#` is a comment. A line ends in a line feed, a carriage return, or a
carriage return and then a line feed, and a script may mix them.

| Line | What it does |
|-|-|
| `library NAME` | Declares a library. A name may have spaces, but no comma or colon. |
| `link NAME, NAME` | Makes two libraries neighbors. |
| `add NAME: TITLE`, `remove NAME: TITLE` | Changes a catalog. |
| `copies NAME, COUNT: TITLE` | Sets how many copies it owns, from 1 to 1000000. `add` gives a new title one. |
| `find NAME: TITLE` | Searches for a free copy from that library's reading room. |
| `borrow NAME: TITLE` | Makes the same search, and borrows the copy or joins a waiting list. |
| `return NAME: TITLE` | Ends that room's oldest loan of the title. |
| `pass FROM, TO: TITLE` | Hands FROM's oldest loan of the title straight to another room. |
| `budget VISITS` | Sets the budget of the searches below. |
| `offline NAME`, `online NAME` | Cuts a library off, or brings it back. Its neighbors keep its old hints. |
| `pause hints`, `resume hints` | Stops hints from spreading, so that they go out of date. |

A name is the same however its accents were typed, and the report spells it as it was declared. Its
case and the spaces inside it count.

Titles are compared, and hinted, in a plain spelling. The report spells each as its line does.
- Zero-width spaces (U+200B) are dropped. If only white space is left, the title is missing.
- Any run of white space, such as tabs and no-break spaces, is one space, or nothing at either end.
- ‘ and ’ are ', and “ and ” are ".
- Case doesn't count, and nor does how an accent was typed.

All other differences count, so "Howards End" isn't "Howard's End", and "Emma # new" isn't "Emma".
Case follows Unicode's default rules, by which "IŞIK" isn't "Işık", and "Maße" is "Masse".

| Option | Default | What it sets |
|-|-|-|
| `--budget` | 10 | The visits that a search may make, until a `budget` line |
| `--bits` | 8192 | The size of each filter, up to 1,048,576 |
| `--hashes` | 3 | How many bits stand for a title, up to 32 |
| `--loss` | 0 | The percentage of messages that are lost on each hop, up to 99 |
| `--seed` | 1 | Which messages are lost |

A search ends in one of three ways:
- **Found:** the holder checked its catalog, and has a free copy. Visits that weren't on the way to
  it are wasted.
- **Gave up:** the budget is spent and a lead is left, so a larger one might help.
- **Out of leads:** no hint is left to follow within three hops. A copy may still be further off,
  behind a library that didn't answer, or too new for paused hints.

A library whose copies are all out answers `on loan`, and the search goes on through its leads. If
no copy is free, `find` names the first such library, and `borrow` joins its list:

    Cray asks to borrow "Emma"
      1  Cray > Brill  hinted at 1 hop  on loan  wasted
      Out of leads. 1 visit, 1 wasted.
      Waiting at Brill, number 1 in line.

    Ashford returns "Emma" to Brill.
    Brill lends "Emma" to Cray, which was waiting.

Copies that `return` or `copies` frees are lent at once, longest wait first. `remove` takes away all
copies and cancels the list, but ends no loan. Books go by van, so returns and lists work whatever
is lost, offline or paused. A script with a `borrow` also gets a total of its loans and waits.

A `pass` ends one room's loan, and gives a new reader at another room a loan from the same lender.
That room may return the copy or pass it on, and may be the lender's own. The rooms needn't be
linked, since this goes by van too. The totals count one loan returned and one made, and no request.

    Ashford passes "Emma" to Cray, on loan from Brill.

Like any loan, it can't jump the lender's line, or be of a copy that `remove` or `copies` has taken
away. If a pass can't be made, nothing changes, and one of these says why:

    Ashford has no loan of "Emma".
    Ashford can't pass "Emma" to Cray, because a reader is waiting for it at Brill.
    Ashford can't pass "Emma" to Cray, because Brill has more copies out than it owns.

The last line says how full the filters are. Fuller ones give more false leads, and need more
`--bits`. The exit code is 0 whether or not books are found, 1 for a mistake in the script, 2 for a
bad option or unreadable input, and 3 if the report couldn't be written. If its reader stops early,
as `head` does, it ends quietly with 141.

## What's proved
The proofs cover each library's rules, the exchange of hints, and what comes of a search, a borrow,
a return or a pass. The steps around those are only tested: reading a script and its options, making
its changes to the network (such as `link`, `add`, `remove` and `offline`), exchanging hints before
a pause, an `offline` or the totals, and writing the report. So are working out a title's bits, and
which spellings are the same title or name. No proof says that a search or an exchange ends, or how
long it takes.

- **Finds.** A book is only found at a library that checked its catalog and really has a free copy,
  whatever messages are lost. A library answers from its catalog and loans as they are when it's
  asked, and the search stops at the first that has a free copy. Silence is never taken for an
  answer: the question is sent again, and after the last try the visit has "no answer".
- **Budgets.** A search never makes more visits than its budget, and visits no library twice. It
  asks the nearest lead first. It gives up only when its budget is spent and a lead is left, and
  runs out of leads only when none is left within three hops.
- **Routes.** Every route in a trail starts at the reading room, goes along leads that the libraries
  on it gave, and is no longer than it was hinted to be. The route to a book that's found is the
  last visit's, or is empty if the book is on the reading room's own shelves.
- **Hints.** Whatever was added or removed, the hints that a library sends match every title that it
  still holds. They're made of just its own catalog and what its other neighbors told it. For a
  title, it gives a lead to each neighbor whose hints match, at the nearest distance that matches,
  and to no other.
- **Exchanges.** When an exchange of hints is over, every online library has the current hints of
  each online neighbor, however messages were lost or overtaken. So a title has a hint at every
  library that's up to three hops away through online libraries.
- **Hints for a request.** A request doesn't wait for a whole exchange. Unless hints are paused,
  they're current along every way through online libraries, as far as its search looked: as many
  hops as any visit was hinted at if it finds the book, and otherwise three. That its report is
  then just what a whole exchange would have given is only tested.
- **The nearest copy.** Suppose that a free copy is within three hops, and that the libraries on the
  way to it have current hints, don't change during the search, and answer whenever they're asked.
  Then a search finds that copy or one that's no further off, unless its budget runs out first. That
  the network carries those questions and answers is only tested.
- **Loans.** A library only lends a free copy, and has just as many copies of a title out as reading
  rooms have from it. No hint, question or answer changes a loan or a list, however it's lost, late
  or repeated. A borrow takes one copy where its search found one, or else joins the list of the
  first library that it heard was on loan, if any. It takes no other copy and joins no other list.
  That a borrow makes the search that `find` would, with the same budget, is only tested. A return
  takes a copy back to the lender of the room's oldest loan.
- **Waiting lists.** Nobody waits at a library that has a free copy, or doesn't hold the title. A
  newcomer joins the back of the line, and only gets a copy if nobody is waiting. Freed copies go to
  the front of the line, and removing a title cancels its whole list in order.
- **Passes.** A pass makes one room's oldest loan the other's newest, from the same lender. It
  changes no other loan, and no catalog, hint, list or count of copies out. It's made just when the
  room has a loan, nobody waits for the title at its lender, and the copy would be free if it went
  back. Otherwise nothing changes, and the reason that's given is true.

Only a pass is proved to change the right rooms' loans. When a copy is borrowed, returned or lent to
a waiting reader, the lender's side is proved, and which room gains or loses it is only tested.

## What's only tested
- A script's whole report, apart from how its columns line up, is compared on drawn scripts with a
  plain model in which hints spread after each line. That covers what each line does, ties, wasted
  visits, the printed trail, loans, passes, waits and the totals. The model loses no messages.
- On drawn scripts, all spellings of a title are one book, a name is the same however its accents
  are typed, and any mix of line endings gives the same report or mistake.
- With lost messages, a report is the same if hints are exchanged after every line, or if lines that
  change nothing are repeated. `--loss` loses the share of messages that it says, on each hop.
- On random networks, with enough budget and no lost messages, a search finds the nearest copy that
  can be reached in three hops, and a smaller budget only cuts its trail short.
- With many searches at once, and late, repeated and lost messages, every search ends, questions
  reach no more libraries than the budget allows, and a holder had the book when it was asked.
- With many readers at once, and late, repeated and lost messages, each library's copies out are the
  loans that the network said it made and that weren't returned. A borrow's search is the one that a
  find would make, and loans and passes don't change which messages are lost.
- That the example's report is what it was before there were loans, as are its totals with loss.
- That a question is sent three times, how titles are compared, and how often a filter matches
  falsely.
- That hints which haven't changed aren't sent again as new ones, that a line which changes no hint
  has none worked out again, and that a request makes no work further off than it looks.
- Reading scripts, each option with its default and limits, and the exit codes.

That a library only sends to its neighbors is checked on every message, and that nothing is still in
flight is checked as each search begins.

## The code
src/library.stet has the rules that each library follows, built on catalog, neighbors and search.
src/reach.stet has the proofs that join those up, and src/lending.stet has the rules for loans.
src/network.stet carries their messages and books, src/exchange.stet decides when hints are carried,
and src/session.stet drives it all from a script.

## Time and memory
A script reads as if hints spread after each line, but they're only carried when they're needed. So
its time depends on its shape as well as its size. These were measured on one machine, with the
default options unless others are given. In a ring, each library is linked to the next three. *The
large ring* has 10,000 libraries, a million titles and 100,000 requests, each for a book next door.

| Script | Seconds | Memory |
|-|-:|-:|
| The large ring, with the requests last | 3 | 470 MB |
| The large ring, with a request after every tenth new title | 4 | 470 MB |
| A ring of 40 that adds 120,000 titles in that way, with `--bits 262144` | 0.5 | 60 MB |
| 100 libraries that are all linked, with a request for each of 2,000 titles as it's added | 0.2 | 30 MB |
| A hub with 2,000 branches, and a `copies` and a `borrow` for each of its 100,000 titles | 0.5 | 80 MB |
| A million loans and a million waits, for one title between two libraries | 5 | 600 MB |

These are slower. A search that passes through a hub reads the hints of all its branches. A request
whose book is far off, or isn't found, needs all the new hints within three hops, and a pause needs
those of the whole network. Each lost hint is sent again, and the report is kept until the end.

| Script | Seconds | Memory |
|-|-:|-:|
| 10,000 branches of one hub, a million titles, and then 100,000 requests for any of them | 26 | 360 MB |
| The large ring with the requests last, and `--loss 90` | 4 | |
| The same with `--loss 99` | 90 | |
| The same with no loss, and `--hashes 32` | 5 | 1.6 GB |
| The large ring with requests between new titles, for books that are three hops away | 18 | 500 MB |
| The same for books next door, with an `offline` and an `online` around each request | 36 | 530 MB |
| The same with `pause hints` and `resume hints` around each request instead | 180 | 490 MB |
| The ring of 40, for books that are three hops away | 8 | 60 MB |
| The 100 linked libraries, with each request for a title that nobody holds | 34 | 50 MB |
| A million loans and a million waits, for the large ring's million titles | 33 | 2.8 GB |

Hints take about a byte a link for each of `--bits`, so 2,000 links at the largest size need 2 GB.
