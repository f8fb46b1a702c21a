# Which Reading Room Has It

This program simulates village libraries that find and lend books for each other without sharing
their catalogs. Each library gives its neighbors small hints about which books may be nearby, and a
search follows those hints. You write a script of libraries, books and requests. The program reports
where each search went, what it found, and how many of its visits were wasted.

## A first run
This script is in examples/villages.txt:

    # Ashford --- Brill --- Cray
    library Ashford
    library Brill
    library Cray
    link Ashford, Brill
    link Brill, Cray
    add Cray: Emma

    find Ashford: Emma
    borrow Brill: Emma
    borrow Ashford: Emma
    return Brill: Emma

Build the program and run the script, from the top of the project:

    stet build
    tmp/main examples/villages.txt

It prints this report:

    Ashford asks for "Emma"
      1  Ashford > Brill         hinted at 2 hops  not here
      2  Ashford > Brill > Cray  hinted at 2 hops  has it
      Found at Cray, 2 hops away. 2 visits, 0 wasted.

    Brill asks to borrow "Emma"
      1  Brill > Cray  hinted at 1 hop  has it
      Borrowed from Cray, 1 hop away. 1 visit, 0 wasted.

    Ashford asks to borrow "Emma"
      1  Ashford > Brill         hinted at 2 hops  not here  wasted
      2  Ashford > Brill > Cray  hinted at 2 hops  on loan   wasted
      Out of leads. 2 visits, 2 wasted.
      Waiting at Cray, number 1 in line.

    Brill returns "Emma" to Cray.
    Cray lends "Emma" to Ashford, which was waiting.

    3 requests: 2 found, 0 gave up, 1 out of leads.
    5 visits, 2 wasted.
    Loans: 2 made, 1 returned, 0 waiting.
    Hints of 8,192 bits are 0.0% full at one hop, 0.0% at two and 0.0% at three.

For a longer example, in which searches back out of an offline library and an old hint, run
`tmp/main --bits 64 examples/valley.txt`. It prints [examples/valley.out](examples/valley.out). Try
it with `--bits 4` to see more false leads, or with `--loss 30` to lose messages.

## How a search works
- A **reading room** is the library where a reader asks for a book.
- Two libraries that are linked are **neighbors**, and a **hop** is one step along a link. Cray is
  two hops from Ashford. Hints and searches reach three hops, and no further.
- A **Bloom filter** is a row of bits that stands for a set of titles. Each title turns on a few
  bits. If one of a title's bits is off, the title isn't in the set. If all are on, it may be, or
  other titles may have turned them on.
- A library's **hints** to a neighbor are three Bloom filters, called layers. They stand for the
  titles that are one, two and three hops from that neighbor, in this library's direction.
- A **lead** is a neighbor whose hints match the title. It's false if the book isn't really there.
- A **visit** is a library that the search asks, whether or not it answers. The reading room's own
  catalog costs no visit. The **budget** is the most visits that one search may make.
- A visit is **wasted** unless it's on the way to the copy that's found.

A search tries the nearest lead first, counting the hops from the reading room so far plus those
that the hint promises. The library that it asks checks its real catalog, and either has a free copy
or gives its own leads. The search backs out of a false lead, or a library that doesn't answer. The
report lists its visits, as a **trail**, and then says how it ended:
- **Found** means that a library checked its catalog and has a free copy. The search stops there.
- **Gave up** means that the budget is spent and a lead is left, so a larger budget might help.
- **Out of leads** means that no hint is left to follow within three hops.

The report's last line says how full the filters are. Fuller ones give more false leads.

## Scripts
A script comes from a file or standard input, and runs from top to bottom. Hints spread after each
line. A line that starts with `#` is a comment. A line ends in a line feed, a carriage return, or a
carriage return and then a line feed, and a script may mix them.

| Line | What it does |
|-|-|
| `library NAME` | Declares a library. A name may have spaces, but no comma or colon. |
| `link NAME, NAME` | Makes two libraries neighbors. |
| `add NAME: TITLE`, `remove NAME: TITLE` | Changes a catalog. |
| `copies NAME, COUNT: TITLE` | Sets how many copies it owns, from 1 to 1000000. `add` gives a new title one. |
| `find NAME: TITLE` | Searches for a free copy from that library's reading room. |
| `borrow NAME: TITLE` | Makes the same search, and borrows the copy or joins a waiting list. |
| `return NAME: TITLE` | Ends that room's oldest loan of the title. |
| `pass FROM, TO: TITLE` | Hands FROM's oldest loan of the title straight to another room. |
| `budget VISITS` | Sets the budget of the searches below. |
| `offline NAME`, `online NAME` | Cuts a library off, or brings it back. Its neighbors keep its old hints. |
| `pause hints`, `resume hints` | Stops hints from spreading, so that they go out of date. |

Repeating a `link`, `offline`, `online`, `pause hints` or `resume hints` changes nothing.

### Names and titles
A name is the same however its accents were typed, and the report spells it as it was declared. Its
case and the spaces inside it count.

Titles are compared, and hinted, in a plain spelling. The report spells each as its line does.
- Zero-width spaces (U+200B) are dropped. If only white space is left, the title is missing.
- Any run of white space, such as tabs and no-break spaces, is one space, or nothing at either end.
- ‘ and ’ are ', and “ and ” are ".
- Case doesn't count, and nor does how an accent was typed.

All other differences count, so "Howards End" isn't "Howard's End", and "Emma # new" isn't "Emma".
Case follows Unicode's default rules, by which "IŞIK" isn't "Işık", and "Maße" is "Masse".

### Loans, waiting lists and passes
A library whose copies are all out answers `on loan`, and the search goes on through its leads. If
it finds no free copy, `find` names the first such library, and `borrow` joins its waiting list.

Copies that `return` or `copies` frees are lent at once, longest wait first. `remove` takes away all
copies and cancels the list, but ends no loan. Books go by van, so returns and lists work whatever
is lost, offline or paused. A script with a `borrow` also gets a total of its loans and waits.

A `pass` ends one room's loan, and gives a new reader at another room a loan from the same lender.
That room may return the copy or pass it on, and may be the lender's own. The rooms needn't be
linked, since this goes by van too. The totals count one loan returned and one made, and no request.

    Ashford passes "Emma" to Cray, on loan from Brill.

Like any loan, it can't go ahead of a waiting reader, or be of a copy that `remove` or `copies` has
taken away. If a pass can't be made, nothing changes, and one of these says why:

    Ashford has no loan of "Emma".
    Ashford can't pass "Emma" to Cray, because a reader is waiting for it at Brill.
    Ashford can't pass "Emma" to Cray, because Brill has more copies out than it owns.

## Options and exit codes
| Option | Default | What it sets |
|-|-|-|
| `--budget` | 10 | The visits that a search may make, until a `budget` line |
| `--bits` | 8192 | The size of each filter, up to 1,048,576 |
| `--hashes` | 3 | How many bits stand for a title, up to 32 |
| `--loss` | 0 | The percentage of messages that are lost on each hop, up to 99 |
| `--seed` | 1 | Which messages are lost |

Hints are sent until they arrive, so `--loss` affects searches but leaves no hint out of date.

The exit code is 0 whether or not books are found, 1 for a mistake in the script, 2 for a bad option
or unreadable input, and 3 if the report couldn't be written. If its reader stops early, as `head`
does, the program ends quietly with 141.

## Limits
- The default `--bits` is too small for real catalogs. With 40 libraries of 3,000 titles each, it
  wasted 8,949 of 10,648 visits, and 262,144 bits wasted 28 of 1,787.
- "Out of leads" doesn't mean that there's no copy. It may also mean that the holder, or a library
  on the way, didn't answer, or that an offline library held a new hint back. A copy may also be
  more than three hops off, or too new for paused hints.
- A reader waits at one library, even if a copy comes free elsewhere, and can't withdraw. A borrow
  that gave up can still join a list, so asking again can end in two loans.
- One waiting reader stops every pass of that title from that lender.
- A copy that's added after `remove` counts as on loan until the old one comes back.

## What's proved
`stet prove` shows that these hold for every input. In an *exchange*, libraries send each other
their new hints. Hints are *current* if they're just what their sender would give now.

- **Finds.** A book is only found at a library that checked its catalog and really has a free copy,
  whatever messages are lost. A library answers from its catalog and loans as they are when it's
  asked, and the search stops at the first that has a free copy. Silence is never taken for an
  answer: the question is sent again, and after the last try the visit has "no answer".
- **Budgets.** A search never makes more visits than its budget, and visits no library twice. It
  asks the nearest lead first. It gives up only when its budget is spent and a lead is left, and
  runs out of leads only when none is left within three hops.
- **Routes.** Every route in a trail starts at the reading room, goes along leads that the libraries
  on it gave, and is no longer than it was hinted to be. The route to a book that's found is the
  last visit's, or is empty if the book is on the reading room's own shelves.
- **Hints.** Whatever was added or removed, the hints that a library sends match every title that it
  still holds. They're made of just its own catalog and what its other neighbors told it. For a
  title, it gives a lead to each neighbor whose hints match, at the nearest distance that matches,
  and to no other.
- **Exchanges.** Unless hints are paused, a whole exchange of them leaves every online library with
  the current hints of each online neighbor, however messages were lost or overtaken. So a title has
  a hint at every library that's up to three hops away through online libraries.
- **Hints for a request.** A request doesn't wait for a whole exchange. Unless hints are paused,
  they're current along every way through online libraries, as far as its search looked: as many
  hops as any visit was hinted at if it finds the book, and otherwise three.
- **The nearest copy.** Suppose that a free copy is within three hops, and that the libraries on the
  way to it have current hints, don't change during the search, and answer whenever they're asked.
  Then a search finds that copy or one that's no further off, unless its budget runs out first.
- **Loans.** A library only lends a free copy, and has just as many copies of a title out as reading
  rooms have from it. No hint, question or answer changes a loan or a list, however it's lost, late
  or repeated. A borrow takes one copy where its search found one, or else joins the list of the
  first library that it heard was on loan, if any. It takes no other copy and joins no other list.
  A return takes a copy back to the lender of the room's oldest loan.
- **Waiting lists.** Nobody waits at a library that has a free copy, or doesn't hold the title. A
  newcomer joins the back of the list, and only gets a copy if nobody is waiting. Freed copies go to
  the front of the list, and removing a title cancels its whole list in order.
- **Passes.** A pass makes one room's oldest loan the other's newest, from the same lender. It
  changes no other loan, and no catalog, hint, list or count of copies out. It's made just when the
  room has a loan, nobody waits for the title at its lender, and the copy would be free if it went
  back. Otherwise nothing changes, and the reason that's given is true.

## What's only tested
No proof covers these jobs:
- Reading a script and its options, and writing the report, are only tested. So are working out a
  title's bits, and deciding which spellings are the same title or name.
- It's only tested that a line makes the right change to the network, as with `link`, `add`,
  `remove`, `offline` and `pause hints`, and that hints are exchanged before a pause, an `offline`
  or the totals.
- It's only tested that a request's report is just what a whole exchange would have given, and that
  the network carries the questions and answers that the proof about the nearest copy supposes.
- It's only tested that a borrow makes the search that `find` would, with the same budget.
- When a copy is borrowed, returned or lent to a waiting reader, the lender's side is proved, but
  which room gains or loses the copy is only tested.
- No proof says that a search or an exchange ends, or how long it takes.

`stet test --scripts` runs the tests, which check the following:
- A script's whole report, apart from how its columns line up, is compared on drawn scripts with a
  plain model in which hints spread after each line. That covers what each line does, ties, wasted
  visits, the printed trail, loans, passes, waits and the totals. The model loses no messages.
- On drawn scripts, all spellings of a title are one book, a name is the same however its accents
  are typed, and any mix of line endings gives the same report or mistake.
- With lost messages, a report is the same if hints are exchanged after every line, or if lines that
  change nothing are repeated. `--loss` loses the share of messages that it says, on each hop.
- On random networks, with enough budget and no lost messages, a search finds the nearest copy that
  can be reached in three hops, and a smaller budget only cuts its trail short.
- With many searches at once, and late, repeated and lost messages, every search ends, questions
  reach no more libraries than the budget allows, and a holder had the book when it was asked.
- With many readers at once, and late, repeated and lost messages, each library's copies out are the
  loans that the network said it made and that weren't returned. A borrow's search is the one that a
  find would make, and loans and passes don't change which messages are lost.
- The examples print the reports that are shown, and the valley has fixed totals with lost messages.
- A question is sent three times, titles are compared as described, and a filter matches falsely
  about as often as theory says.
- Hints that haven't changed aren't sent again as new ones, a line that changes no hint has none
  worked out again, and a request makes no work further off than it looks.
- Each kind of line, each option with its default and limits, and each exit code is as described.

That a library only sends to its neighbors is checked on every message, and that nothing is still in
flight is checked as each search begins.

## The code
| In src/ | What's there |
|-|-|
| main, script, session, report | The command reads a script, runs each line and writes the report. |
| network | The simulated network. Its parts are post, progress, exchange, requests and van. |
| library | The rules that each library follows. Its parts are lending, and reach for proofs. |
| catalog, neighbors, queues | What a library holds, what it has heard, and who waits or has borrowed. |
| search, chart | One search, and how it chooses its next visit. |
| bloom, hints, titles, names | Filters and their layers, and which spellings are the same. |
| command/ | Tests of the whole command, with a file for each subject. |
| testing/ | The plain model, the script generators and the helpers that tests share. |

A module's own tests are beside it, and the scripts in test/ run the built program. Before you
change how hints spread, read the top of src/exchange.stet, which defines the words for that.

## Time and memory
A script reads as if hints spread after each line, but they're only carried when they're needed. So
its time depends on its shape as well as its size. These were measured on one machine, with the
default options unless others are given. In a ring, each library is linked to the next three. *The
large ring* has 10,000 libraries, a million titles and 100,000 requests, each for a book next door.

| Script | Seconds | Memory |
|-|-:|-:|
| The large ring, with the requests last | 3 | 470 MB |
| The large ring, with a request after every tenth new title | 4 | 470 MB |
| A ring of 40 that adds 120,000 titles in that way, with `--bits 262144` | 0.5 | 60 MB |
| 100 libraries that are all linked, with a request for each of 2,000 titles as it's added | 0.2 | 30 MB |
| A hub with 2,000 branches, and a `copies` and a `borrow` for each of its 100,000 titles | 0.5 | 80 MB |
| A million loans and a million waits, for one title between two libraries | 5 | 600 MB |

These are slower. A search that passes through a hub reads the hints of all its branches. A request
whose book is far off, or isn't found, needs all the new hints within three hops, and a pause needs
those of the whole network. Each lost hint is sent again, and the report is kept until the end.

| Script | Seconds | Memory |
|-|-:|-:|
| 10,000 branches of one hub, a million titles, and then 100,000 requests for any of them | 26 | 360 MB |
| The large ring with the requests last, and `--loss 90` | 4 | |
| The same with `--loss 99` | 90 | |
| The same with no loss, and `--hashes 32` | 5 | 1.6 GB |
| The large ring with requests between new titles, for books that are three hops away | 18 | 500 MB |
| The same for books next door, with an `offline` and an `online` around each request | 36 | 530 MB |
| The same with `pause hints` and `resume hints` around each request instead | 180 | 490 MB |
| The ring of 40, for books that are three hops away | 8 | 60 MB |
| The 100 linked libraries, with each request for a title that nobody holds | 34 | 50 MB |
| A million loans and a million waits, for the large ring's million titles | 33 | 2.8 GB |

Hints take about a byte a link for each of `--bits`, so 2,000 links at the largest size need 2 GB.
