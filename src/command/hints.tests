// Which hints a search sees, as catalogs change, hints pause and libraries go offline.
import server/scenarios
import ../main { expect_report, outcomes, three_in_a_row, with_tool }

test "removing a title leaves the hint of one that has the same bits" with scenarios {
  with_tool(() => {
    lines = "add B: Emma\nadd B: Kim\nremove B: Kim\nfind A: EMMA\nfind A: Kim\nremove B: emma\nfind A: Kim"
    expect outcomes(lines, "--bits 1") == [
      "Found at B, 1 hop away. 1 visit, 0 wasted.",
      "Out of leads. 1 visit, 1 wasted.",
      "Out of leads. 0 visits, 0 wasted.",
    ]
  })
}

test "a new count of copies keeps a title's hint, and a new title gets one" with scenarios {
  lines = three_in_a_row + """
    find Ashford: Emma
    copies Cray, 1: Emma
    borrow Ashford: Emma
    copies Cray, 1: Emma
    borrow Brill: Emma
    copies Cray, 3: Emma
    find Ashford: Emma
    remove Cray: Emma
    find Ashford: Emma
    copies Cray, 3: Emma
    borrow Ashford: Emma
    """
  report = """
    Ashford asks for "Emma"
      Out of leads. 0 visits, 0 wasted.

    Ashford asks to borrow "Emma"
      1  Ashford > Brill         hinted at 2 hops  not here
      2  Ashford > Brill > Cray  hinted at 2 hops  has it
      Borrowed from Cray, 2 hops away. 2 visits, 0 wasted.

    Brill asks to borrow "Emma"
      1  Brill > Cray  hinted at 1 hop  on loan  wasted
      Out of leads. 1 visit, 1 wasted.
      Waiting at Cray, number 1 in line.

    Cray lends "Emma" to Brill, which was waiting.

    Ashford asks for "Emma"
      1  Ashford > Brill         hinted at 2 hops  not here
      2  Ashford > Brill > Cray  hinted at 2 hops  has it
      Found at Cray, 2 hops away. 2 visits, 0 wasted.

    Ashford asks for "Emma"
      Out of leads. 0 visits, 0 wasted.

    Ashford asks to borrow "Emma"
      1  Ashford > Brill         hinted at 2 hops  not here
      2  Ashford > Brill > Cray  hinted at 2 hops  has it
      Borrowed from Cray, 2 hops away. 2 visits, 0 wasted.

    6 requests: 3 found, 0 gave up, 3 out of leads.
    7 visits, 1 wasted.
    Loans: 3 made, 0 returned, 0 waiting.
    Hints of 64 bits are 1.2% full at one hop, 1.2% at two and 0.0% at three.

    """
  expect_report(lines, report, "--bits 64")
}

test "a new book isn't found until hints resume" with scenarios {
  with_tool(() => {
    expect outcomes("pause hints\nadd B: Emma\nfind A: Emma\nresume hints\nfind A: Emma")
      == ["Out of leads. 0 visits, 0 wasted.", "Found at B, 1 hop away. 1 visit, 0 wasted."]
  })
}

test "hints spread before they're paused" with scenarios {
  with_tool(() => {
    expect outcomes("add B: Emma\npause hints\nremove B: Emma\nfind A: Emma")
      == ["Out of leads. 1 visit, 1 wasted."]
  })
}

test "a second pause leaves hints paused" with scenarios {
  with_tool(() => {
    expect outcomes("pause hints\npause hints\nadd B: Emma\nfind A: Emma")
      == ["Out of leads. 0 visits, 0 wasted."]
  })
}

test "with old hints, a find's distance is its route's, even if there's a shorter way"
    with scenarios {
  // Emma moves from A to its neighbor C. Both of A's leads are echoes of its own copy, and B's wins
  // the tie.
  lines = "library C\nlink A, C\nlink B, C\nadd A: Emma\npause hints\nremove A: Emma\nadd C: Emma\n"
  with_tool(() => {
    expect outcomes(lines + "find A: Emma\nresume hints\nfind A: Emma") == [
      "Found at C, 2 hops away. 2 visits, 0 wasted.",
      "Found at C, 1 hop away. 1 visit, 0 wasted.",
    ]
  })
}

test "hints spread before a library goes offline" with scenarios {
  with_tool(() => {
    expect outcomes("add B: Emma\noffline B\nfind A: Emma\nfind B: Emma")
      == ["Out of leads. 1 visit, 1 wasted (1 unanswered).", "Not searched: B is offline."]
  })
}

test "an offline library's catalog can still change" with scenarios {
  with_tool(() => {
    lines = "add B: Kim\noffline B\nadd B: Emma\nremove B: Kim\nonline B\nfind A: Emma\nfind A: Kim"
    expect outcomes(lines)
      == ["Found at B, 1 hop away. 1 visit, 0 wasted.", "Out of leads. 0 visits, 0 wasted."]
  })
}

test "a search whose messages are lost says that its visit went unanswered" with scenarios {
  with_tool(() => {
    expect outcomes("add B: Emma\nfind A: Emma", "--loss 99")
      == ["Out of leads. 1 visit, 1 wasted (1 unanswered)."]
  })
}

test "each request sees the hints that the lines above it left" with scenarios {
  lines = """
    library Ashford
    library Brill
    library Cray
    library Dent
    link Ashford, Brill
    link Brill, Cray
    link Cray, Dent
    find Ashford: Emma
    add Dent: Emma
    find Ashford: Emma
    add Cray: Emma
    find Ashford: Emma
    remove Cray: Emma
    pause hints
    remove Dent: Emma
    add Brill: Kim
    find Ashford: Emma
    find Ashford: Kim
    resume hints
    find Ashford: Emma
    add Dent: Dune
    offline Cray
    find Ashford: Dune
    add Dent: Ulysses
    find Ashford: Ulysses
    online Cray
    find Ashford: Ulysses
    """
  report = """
    Ashford asks for "Emma"
      Out of leads. 0 visits, 0 wasted.

    Ashford asks for "Emma"
      1  Ashford > Brill                hinted at 3 hops  not here
      2  Ashford > Brill > Cray         hinted at 3 hops  not here
      3  Ashford > Brill > Cray > Dent  hinted at 3 hops  has it
      Found at Dent, 3 hops away. 3 visits, 0 wasted.

    Ashford asks for "Emma"
      1  Ashford > Brill         hinted at 2 hops  not here
      2  Ashford > Brill > Cray  hinted at 2 hops  has it
      Found at Cray, 2 hops away. 2 visits, 0 wasted.

    Ashford asks for "Emma"
      1  Ashford > Brill                hinted at 3 hops  not here  wasted
      2  Ashford > Brill > Cray         hinted at 3 hops  not here  wasted
      3  Ashford > Brill > Cray > Dent  hinted at 3 hops  not here  wasted
      Out of leads. 3 visits, 3 wasted.

    Ashford asks for "Kim"
      Out of leads. 0 visits, 0 wasted.

    Ashford asks for "Emma"
      Out of leads. 0 visits, 0 wasted.

    Ashford asks for "Dune"
      1  Ashford > Brill         hinted at 3 hops  not here   wasted
      2  Ashford > Brill > Cray  hinted at 3 hops  no answer  wasted
      Out of leads. 2 visits, 2 wasted (1 unanswered).

    Ashford asks for "Ulysses"
      Out of leads. 0 visits, 0 wasted.

    Ashford asks for "Ulysses"
      1  Ashford > Brill                hinted at 3 hops  not here
      2  Ashford > Brill > Cray         hinted at 3 hops  not here
      3  Ashford > Brill > Cray > Dent  hinted at 3 hops  has it
      Found at Dent, 3 hops away. 3 visits, 0 wasted.

    9 requests: 3 found, 0 gave up, 6 out of leads.
    13 visits, 5 wasted (1 unanswered).
    Hints of 64 bits are 3.1% full at one hop, 2.3% at two and 1.6% at three.

    """
  expect_report(lines, report, "--bits 64")
}

test "a new link brings a book within three hops, and repeating it changes nothing" with scenarios {
  lines = """
    library Ashford
    library Brill
    library Cray
    library Dent
    library Eype
    link Ashford, Brill
    link Brill, Cray
    link Cray, Dent
    link Dent, Eype
    add Eype: Emma
    find Ashford: Emma
    link Ashford, Cray
    link Cray, Ashford
    find Ashford: Emma
    """
  report = """
    Ashford asks for "Emma"
      Out of leads. 0 visits, 0 wasted.

    Ashford asks for "Emma"
      1  Ashford > Cray                hinted at 3 hops  not here
      2  Ashford > Cray > Dent         hinted at 3 hops  not here
      3  Ashford > Cray > Dent > Eype  hinted at 3 hops  has it
      Found at Eype, 3 hops away. 3 visits, 0 wasted.

    2 requests: 1 found, 0 gave up, 1 out of leads.
    3 visits, 0 wasted.
    Hints of 64 bits are 0.5% full at one hop, 0.5% at two and 0.9% at three.

    """
  expect_report(lines, report, "--bits 64")
}

test "a hint only gets past a library that is online while hints aren't paused" with scenarios {
  lines = three_in_a_row + """
    pause hints
    add Cray: Emma
    offline Brill
    pause hints
    resume hints
    find Ashford: Emma
    pause hints
    online Brill
    borrow Ashford: Emma
    resume hints
    borrow Ashford: Emma
    pause hints
    add Ashford: Kim
    """
  report = """
    Ashford asks for "Emma"
      Out of leads. 0 visits, 0 wasted.

    Ashford asks to borrow "Emma"
      Out of leads. 0 visits, 0 wasted.

    Ashford asks to borrow "Emma"
      1  Ashford > Brill         hinted at 2 hops  not here
      2  Ashford > Brill > Cray  hinted at 2 hops  has it
      Borrowed from Cray, 2 hops away. 2 visits, 0 wasted.

    3 requests: 1 found, 0 gave up, 2 out of leads.
    2 visits, 0 wasted.
    Loans: 1 made, 0 returned, 0 waiting.
    Hints of 64 bits are 1.2% full at one hop, 1.2% at two and 0.0% at three.

    """
  expect_report(lines, report, "--bits 64")
}

test "lost messages can leave a visit unanswered, but hold no hint back" with scenarios {
  lines = """
    library Ashford
    library Brill
    library Cray
    library Dent
    link Ashford, Brill
    link Brill, Cray
    link Cray, Dent
    add Dent: Emma
    find Ashford: Emma
    add Cray: Kim
    find Ashford: Kim
    add Dent: Dune
    borrow Ashford: Dune
    find Ashford: Emma
    """
  report = """
    Ashford asks for "Emma"
      1  Ashford > Brill                hinted at 3 hops  not here   wasted
      2  Ashford > Brill > Cray         hinted at 3 hops  not here   wasted
      3  Ashford > Brill > Cray > Dent  hinted at 3 hops  no answer  wasted
      Out of leads. 3 visits, 3 wasted (1 unanswered).

    Ashford asks for "Kim"
      1  Ashford > Brill         hinted at 2 hops  not here
      2  Ashford > Brill > Cray  hinted at 2 hops  has it
      Found at Cray, 2 hops away. 2 visits, 0 wasted.

    Ashford asks to borrow "Dune"
      1  Ashford > Brill                hinted at 3 hops  not here
      2  Ashford > Brill > Cray         hinted at 3 hops  not here
      3  Ashford > Brill > Cray > Dent  hinted at 3 hops  has it
      Borrowed from Dent, 3 hops away. 3 visits, 0 wasted.

    Ashford asks for "Emma"
      1  Ashford > Brill                hinted at 3 hops  not here
      2  Ashford > Brill > Cray         hinted at 3 hops  not here
      3  Ashford > Brill > Cray > Dent  hinted at 3 hops  has it
      Found at Dent, 3 hops away. 3 visits, 0 wasted.

    4 requests: 3 found, 0 gave up, 1 out of leads.
    11 visits, 3 wasted (1 unanswered).
    Loans: 1 made, 0 returned, 0 waiting.
    Hints of 64 bits are 3.1% full at one hop, 2.3% at two and 1.6% at three.

    """
  expect_report(lines, report, "--bits 64 --loss 20 --seed 3")
}
