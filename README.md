# Which Reading Room Has It

Simulates village libraries that find books for each other without sharing their catalogs. Each
gives its neighbors three Bloom filters, for the titles that may be one, two and three hops away. A
search follows the nearest hint, and backs out when it's false or a library doesn't answer.

    stet build
    tmp/main --bits 64 examples/valley.txt

That prints [examples/valley.out](examples/valley.out), which has trails like this one:

    Ashford asks for "Emma"
      1  Ashford > Brill               hinted at 2 hops  no answer  wasted
         back to Ashford
      2  Ashford > Cray                hinted at 3 hops  not here
      3  Ashford > Cray > Dent         hinted at 3 hops  not here
      4  Ashford > Cray > Dent > Eype  hinted at 3 hops  has it
      Found at Eype, 3 hops away. 4 visits, 1 wasted (1 unanswered).

Try `--bits 4` for false leads, or `--loss 30` for a bad line.

## Scripts
A script comes from a file or standard input, and runs from top to bottom. Hints spread after each
line. A line that starts with `#` is a comment.

| Line | What it does |
|-|-|
| `library NAME` | Declares a library. A name may have spaces, but no comma or colon. |
| `link NAME, NAME` | Makes two libraries neighbors. |
| `add NAME: TITLE`, `remove NAME: TITLE` | Changes a catalog. Case doesn't count in a title. |
| `find NAME: TITLE` | Searches from that library's reading room. |
| `budget VISITS` | Sets the budget of the searches below. |
| `offline NAME`, `online NAME` | Cuts a library off, or brings it back. Its neighbors keep its old hints. |
| `pause hints`, `resume hints` | Stops hints from spreading, so that they go out of date. |

| Option | Default | What it sets |
|-|-|-|
| `--budget` | 10 | The visits that a search may make, until a `budget` line |
| `--bits` | 8192 | The size of each filter, up to 1,048,576 |
| `--hashes` | 3 | How many bits stand for a title, up to 32 |
| `--loss` | 0 | The percentage of messages that are lost on each hop, up to 99 |
| `--seed` | 1 | Which messages are lost |

A search ends in one of three ways:
- **Found:** the holder checked its catalog. Visits that weren't on the way to it are wasted.
- **Gave up:** the budget is spent and a lead is left, so a larger one might help.
- **Out of leads:** no hint is left to follow within three hops. A copy may still be further off,
  behind a library that didn't answer, or too new for paused hints.

The last line says how full the filters are. Fuller ones give more false leads, and need more
`--bits`. The exit code is 0 whether or not books are found, 1 for a mistake in the script, 2 for a
bad option or unreadable input, and 3 if the output couldn't be written. If its reader stops early, as
`head` does, it ends quietly with 141.

## What's proved
- A search only ends as found with a confirmation of that title from the library at the end of its
  route, and a catalog confirms just the titles that it holds.
- After any additions and removals, a catalog's filter matches every title that's still in it.
  Merging filters for a neighbor leaves no bit out, and older hints never replace newer ones.
- A search's trail is never longer than its budget, and has no library twice.
- A search gives up only when its budget is spent and one of the leads that it was given is left. It
  runs out of leads only when none of them is left within three hops.

## What's only tested
- With up-to-date hints, enough budget and no lost messages, a search finds the nearest copy that
  can be reached in three hops. This is compared with a plain model on random networks.
- With many searches at once, and late, repeated and lost messages, every search ends, questions
  reach no more libraries than the budget allows, and a holder had the book when it was asked. One
  exchange then brings all hints up to date.
- Reading scripts, counting wasted visits and printing the report.

That a library only sends to its neighbors is checked on every message.

## The code
src/library.stet has the rules that each library follows, built on catalog, neighbors and search.
src/network.stet carries their messages, and src/session.stet drives it from a script. A script with
10,000 libraries, a million titles and 100,000 requests takes about 4 seconds and 600 MB.
