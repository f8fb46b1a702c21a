// Borrowing and returning, and the total of loans.
import server/scenarios { run_command }
import ../main { expect_report, three_in_a_row, two_libraries, with_tool }

test "a search goes on past a copy that's on loan, until it's returned" with scenarios {
  lines = three_in_a_row + """
    add Brill: Emma
    add Brill: Emma
    add Cray: Emma
    borrow Ashford: Emma
    borrow Ashford: emma
    find Ashford: Emma
    return Ashford: EMMA
    find Ashford: Emma
    return Brill: Emma
    """
  report = """
    Ashford asks to borrow "Emma"
      1  Ashford > Brill  hinted at 1 hop  has it
      Borrowed from Brill, 1 hop away. 1 visit, 0 wasted.

    Ashford asks to borrow "emma"
      1  Ashford > Brill         hinted at 1 hop   on loan
      2  Ashford > Brill > Cray  hinted at 2 hops  has it
      Borrowed from Cray, 2 hops away. 2 visits, 0 wasted.

    Ashford asks for "Emma"
      1  Ashford > Brill         hinted at 1 hop   on loan  wasted
      2  Ashford > Brill > Cray  hinted at 2 hops  on loan  wasted
      Out of leads. 2 visits, 2 wasted.
      On loan at Brill.

    Ashford returns "EMMA" to Brill.

    Ashford asks for "Emma"
      1  Ashford > Brill  hinted at 1 hop  has it
      Found at Brill, 1 hop away. 1 visit, 0 wasted.

    Brill has no loan of "Emma".

    4 requests: 3 found, 0 gave up, 1 out of leads.
    6 visits, 2 wasted.
    Loans: 2 made, 1 returned, 0 waiting.
    Hints of 8,192 bits are 0.0% full at one hop, 0.0% at two and 0.0% at three.

    """
  expect_report(lines, report)
}

test "a visit with no answer takes no copy" with scenarios {
  lines = """
    library Ashford
    library Brill
    link Ashford, Brill
    copies Brill, 2: Emma
    borrow Ashford: Emma
    borrow Ashford: Emma
    borrow Ashford: Emma
    borrow Ashford: Emma
    borrow Ashford: Emma
    borrow Ashford: Emma
    borrow Ashford: Emma
    borrow Ashford: Emma
    """
  report = """
    Ashford asks to borrow "Emma"
      1  Ashford > Brill  hinted at 1 hop  no answer  wasted
      Out of leads. 1 visit, 1 wasted (1 unanswered).

    Ashford asks to borrow "Emma"
      1  Ashford > Brill  hinted at 1 hop  no answer  wasted
      Out of leads. 1 visit, 1 wasted (1 unanswered).

    Ashford asks to borrow "Emma"
      1  Ashford > Brill  hinted at 1 hop  has it
      Borrowed from Brill, 1 hop away. 1 visit, 0 wasted.

    Ashford asks to borrow "Emma"
      1  Ashford > Brill  hinted at 1 hop  no answer  wasted
      Out of leads. 1 visit, 1 wasted (1 unanswered).

    Ashford asks to borrow "Emma"
      1  Ashford > Brill  hinted at 1 hop  has it
      Borrowed from Brill, 1 hop away. 1 visit, 0 wasted.

    Ashford asks to borrow "Emma"
      1  Ashford > Brill  hinted at 1 hop  no answer  wasted
      Out of leads. 1 visit, 1 wasted (1 unanswered).

    Ashford asks to borrow "Emma"
      1  Ashford > Brill  hinted at 1 hop  on loan  wasted
      Out of leads. 1 visit, 1 wasted.
      Waiting at Brill, number 1 in line.

    Ashford asks to borrow "Emma"
      1  Ashford > Brill  hinted at 1 hop  on loan  wasted
      Out of leads. 1 visit, 1 wasted.
      Waiting at Brill, number 2 in line.

    8 requests: 2 found, 0 gave up, 6 out of leads.
    8 visits, 6 wasted (4 unanswered).
    Loans: 2 made, 0 returned, 2 waiting.
    Hints of 8,192 bits are 0.0% full at one hop, 0.0% at two and 0.0% at three.

    """
  expect_report(lines, report, "--loss 50 --seed 4")
}

test "a script with no borrow has no total of loans" with scenarios {
  lines = three_in_a_row + """
    copies Cray, 1000000: Dune: Messiah
    find Ashford: dune: messiah
    return Ashford: Dune: Messiah
    """
  report = """
    Ashford asks for "dune: messiah"
      1  Ashford > Brill         hinted at 2 hops  not here
      2  Ashford > Brill > Cray  hinted at 2 hops  has it
      Found at Cray, 2 hops away. 2 visits, 0 wasted.

    Ashford has no loan of "Dune: Messiah".

    1 request: 1 found, 0 gave up, 0 out of leads.
    2 visits, 0 wasted.
    Hints of 8,192 bits are 0.0% full at one hop, 0.0% at two and 0.0% at three.

    """
  expect_report(lines, report)
}

test "a borrow that isn't searched still brings the total of loans" with scenarios {
  with_tool(() => {
    expect run_command("", input: two_libraries + "add A: Emma\noffline A\nborrow A: Emma").stdout
      .contains("\nLoans: 0 made, 0 returned, 0 waiting.\n")
  })
}
